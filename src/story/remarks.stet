// What Wren says back when the player speaks freely. Each remark lists the meanings that prompt it,
// and isn't made until all its slots have words.
import /src/meaning { Meaning }

pub const all: List<(List<Meaning>, Text)> = [
  ([:soap], "Wren: I licked the <soap> once. It doesn't taste like it smells."),
  ([:soap], "Wren: The <soap> is getting smaller. Who's eating it?"),
  (
    [:soap],
    "She fires it at you from between her palms.\nWren: <soap> <leaving>! <soap> <returning>?",
  ),
  ([:sign], "Wren: <sign>. Not <sign>. <sign>. Not <sign>. I could do this all night."),
  (
    [:sign],
    "She blinks in time with it, so that for her it never goes off.\nWren: <sign>, <sign>, <sign>.",
  ),
  ([:plughole], "Wren: Would I fit down the <plughole>? Don't say yes."),
  (
    [:plughole],
    "She twirls a finger, and sinks slowly out of sight.\nWren: <plughole>, <plughole>...",
  ),
  ([:towel], "She looks over at it, warming on the pipe.\nWren: <towel>. <towel>, <towel>."),
  ([:duck], "Wren: <duck> says you're in his bit of the sea."),
  (
    [:duck],
    "She holds him to her ear, and passes on the message.\nWren: <duck> <sad>. <no> <bubbles>.",
  ),
  ([:bubbles], "Wren: Shh. If you listen, the <bubbles> is whispering."),
  ([:bubbles], "She gives you epaulettes, and salutes.\nWren: <bubbles>, <bubbles>. <yes>."),
  ([:rain], "Wren: That <rain> is mine and that <rain> is yours. Mine's winning."),
  ([:rain], "She wrings her hair out over your knee.\nWren: <rain>, <rain>!"),
  ([:dark], "She puts her wet hands over your eyes, and takes them off.\nWren: <dark>... <sign>!"),
  ([:toes], "Something grips your ankle, and it isn't a hand.\nWren: <toes>! <toes> <returning>!"),
  (
    [:mirror],
    "She leans out and draws two faces on it, with one smile between them.\nWren: <mirror>.",
  ),
  (
    [:spider],
    "You both look up. He has moved, and neither of you saw him do it.\nWren: <spider>...",
  ),
  ([:tap], "She stops it with her big toe, and counts how long she can bear it.\nWren: <tap>!"),
  (
    [:flannel],
    "She lays it over her face and breathes it in and out.\nWren: <flannel>. <flannel>.",
  ),
  ([:wrinkles], "You hold your hands against hers, to see who is older.\nWren: <wrinkles>!"),
  ([:mum], "Wren: Don't look now. <mum> is right behind the door."),
  ([:mum], "Wren: <mum>? <no>, <no> <mum>.\nMum: Is that one me? I feel as if that one's me."),
  ([:dad], "Wren: Does <dad> have a bath on the boat? That's water in a boat in water."),
  ([:dad], "She soaps her chin and shaves it with a finger.\nWren: <dad>. <dad> <bubbles>."),
  ([:cat], "Wren: <cat> washes with his own tongue, and nobody gets the jug out for him."),
  ([:cat], "She looks over at his place on the mat.\nWren: <cat>. <cat>, <cat>."),
  ([:no], "Wren: <no> yourself."),
  ([:no], "Wren: <no>? <yes>. <yes>, <yes>, <yes>."),
  ([:yes], "She shakes your hand on it, whatever it is.\nWren: <yes>."),
  (
    [:leaving],
    "She hooks a foot behind your knee, just in case.\nWren: <leaving>? <no> <leaving>.",
  ),
  (
    [:returning],
    "She goes under, waits until you worry, and bursts up.\nWren: <leaving>... <returning>!",
  ),
  ([:sad], "She studies your face, and sends the duck over.\nWren: <sad>? <duck>."),
  ([:scared], "She moves up to your end without being asked.\nWren: <scared>? <safe>."),
  ([:us], "She puts her forehead on yours until you have one eye each.\nWren: <us>."),
  ([:safe], "She wraps both arms round your head, which is how it's done.\nWren: <safe>."),
  ([:stay], "She takes hold of both handles of the bath.\nWren: <stay>. <us> <stay>."),
  (
    [:sorry],
    "She can't think what for, but she'll keep it for later.\nWren: <sorry>? <yes>. <safe>.",
  ),
  (
    [:secret],
    "She locks her mouth and drops the key in the water.\nWren: <secret>. <no> <mum>, <no> <dad>.",
  ),
  ([:home], "She counts it off on her fingers.\nWren: <mum>, <dad>, <cat>, <duck>, <us>. <home>."),
  ([:gone], "She nods for a while.\nWren: <gone>. <us> <remembering>."),
  (
    [:remembering],
    "She shuts her eyes and has a look.\nWren: <remembering> <dark>. <remembering> <cat>. <yes>.",
  ),
  ([:growing], "She measures her leg against yours.\nWren: <growing>, <growing>. <no> <gone>."),
  ([:soap, :plughole], "Wren: Not the <soap> down the <plughole>! We only just got it back."),
  (
    [:soap, :sign],
    "She holds it up to the window until it glows like a ham.\nWren: <sign> <soap>!",
  ),
  ([:duck, :soap], "She gives him a thorough wash, under the wings.\nWren: <duck> <soap>. <yes>."),
  (
    [:duck, :leaving],
    "She sails him to the taps, waving, and turns him round.\nWren: <duck> <returning>.",
  ),
  ([:rain, :sign], "Every drop on the glass has a tiny chip shop in it.\nWren: <sign> <rain>!"),
  ([:cat, :bubbles], "She does the sneeze, and then the dignity.\nWren: <cat> <bubbles>!"),
  (
    [:spider, :plughole],
    "She covers the plug with both hands.\nWren: <no>! <no> <spider> <plughole>!",
  ),
  ([:dad, :returning], "You both hold still, listening for keys.\nWren: <dad> <returning>. <yes>."),
  ([:mum, :sad], "She listens to the landing for a while.\nWren: <mum> <sad>. <us> <safe> <mum>."),
  ([:us, :stay], "She links her little finger through yours.\nWren: <us> <stay>. <stay>, <stay>."),
]
