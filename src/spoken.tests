import random

fn after_saying(speech: Str, printed: Str) -> Text {
  var spoken = Spoken.new()
  spoken.add(speech)
  spoken.hide_in(printed)
}

test "speech is hidden, whatever its case, punctuation or script" {
  expect after_saying("Dear Ann: you're hired.", "SPEECH: 'dear ann  YOU\\'RE HIRED' (rate 60)")
    == "SPEECH: '[speech]' (rate 60)"
  expect after_saying("Ваш пароль готов", "bad: ВАШ ПАРОЛЬ") == "bad: [speech]"
  expect after_saying("您的账户余额不足请充值", "said 您的账户余额不足请...") == "said [speech]..."
}

test "part of a message is hidden from 8 letters, or 4 for a word with a digit" {
  message = "Use swordfish, or 4711 on line 12"
  expect after_saying(message, "KeyError: 'swordfis' or '4711'")
    == "KeyError: '[speech]' or '[speech]'"
  expect after_saying(message, "swordfi, line 12, 47110") == "swordfi, line 12, 47110"
}

test "a short message is hidden only as whole words" {
  expect after_saying("p", "keypress: 'P'") == "keypress: '[speech]'"
  expect after_saying("Hi, Al", "hi al, not hi all or Delhi al")
    == "[speech], not hi all or Delhi al"
}

test "markup makes no difference, on either side" {
  marked = `<speak><mark name="0:2"/>Al &amp; <mark name="5:7"/>Jo</speak>`
  speech = each(marked, "Al & Jo")
  expect after_saying(speech, `said 'Al &\nJo'`) == "said '[speech]'"
  expect after_saying(speech, marked) == `<speak><mark name="0:2"/>[speech]</speak>`
  expect after_saying("To <ann@example.org>", "bad ann@example.org") == "bad [speech]"
}

test "a traceback is left alone after a novel's worth of other speech" {
  var spoken = Spoken.new(), rng = random.new(1)
  for _ in 0..5000 {
    var speech = ""
    for _ in 0..100 { speech.push(u8(Int('a') + rng.below(26))) }

    spoken.add(speech)
  }

  line = `  File "/usr/lib/python3/orca/speech.py", line 1204, in <module>: No module named 'gi'`
  expect spoken.hide_in(line) == line
}

test "no letter of any message is left, whatever else has been said" (messages: List<Text>) {
  var spoken = Spoken.new()
  for message in messages { spoken.add(message) }

  for message in messages {
    left = spoken.hide_in("-> '{message}'").replace("[speech]", "")
    expect letters_of(left).is_empty()
  }
}

test "nothing is hidden if nothing has been said" (line: Text) {
  expect Spoken.new().hide_in(line) == line
}
