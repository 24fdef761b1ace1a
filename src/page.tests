import ./stage { Stage }

test "a word is born, used and brought back" {
  var tub = Stage("Title", "An opening.")
  tub.begin_chapter("Three", 3)
  tub.set_scene("The water goes\n  down.\nMum: Oh dear.")
  tub.act(:splash)
  tub.coin(:coined, "glug", :plughole, "You say it.")
  tub.act(:tease)
  tub.perform("Wren: <plughole>! Bye, <plughole>.\nMum: What?")
  tub.recollect(0)

  expect render(tub.transcript[3..], 56).join("\n").trim() == """
    The water goes down.

      Mum:  Oh dear.

    You say it.

      * "glug" means the draining water. It was born giddy.

      Wren: Glug! Bye, glug.
      Mum:  What?

      | You are 3, and the mood is giddy, because you
      | splashed her. The water goes down. You say it.
      | "glug" means the draining water. It was born giddy.
    """
}
