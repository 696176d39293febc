import ./typing { app_after, marks }

test "the first ball of each opening over asks for its bowler" {
  expect app_after("4").mode is :picking(_) and marks(app_after("4")) == ""
  app = app_after("4j.....1k.....2")
  expect marks(app) == "4 • • • • • | 1 • • • • • | 2"
  expect app.innings().overs.map(over => over.bowler) == [9, 10, 9]
}

test "a catch asks for the fielder, who needn't be known" {
  entries = app_after(".jxccxc\rxc↓↓\r").innings().entries()
  expect entries[1..].map(entry => entry.play.wicket?.fielder) == [2, none, 1]
}

test "Esc abandons a ball that's half keyed, and a stray key doesn't" {
  expect marks(app_after(".jw⎋1")) == "• 1"
  expect marks(app_after(".jwz1")) == "• wd+1"
}

test "a ball can be undone and redone" {
  expect marks(app_after("4j6u")) == "4" and marks(app_after("4j6uuU")) == "4"
  expect app_after("4juu").book.game == Game {} and app_after("4juu").notice.is_warning
}

test "no ball is recorded once the side is all out" {
  app = app_after("xbjxbxbxbxbxbxbkxbxbxb4")
  expect app.innings().entries().size == 10 and app.notice.is_warning
}
