// Showing each learner the calls in his own language.
import server/scenarios
import ../main { join, receive, send, start_lesson, start_sample_lesson, teach, with_server }

with scenarios

test "each language gets its own labels, and the same positions" {
  with_server(() => {
    start_lesson()
    for line in ["LABEL es time = ¡solo!", "LABEL JA Time! = フリー"] { _ = send("tess", line) }
    views = [join("ana", "es"), join("ken", "ja"), join("bo", "sv")]
    expect views.map(lines => lines[2]) == ["FITS ¡solo!", "FITS フリー", "FITS time"]
    expect views.all(lines => lines[..2] == views[0][..2])

    _ = send("tess", "LABEL sv time = tid")
    expect receive("bo")[2] == "FITS tid"
    expect send("bo", "CALLS")[1] == "CALL time = no pressure within 8 | tid"
  })
}

test "a learner who names a region gets its label, or else the language's" {
  with_server(() => {
    start_lesson()
    _ = send("tess", "LABEL pt time = tem tempo!")
    expect join("ana", "pt-BR")[2] == "FITS tem tempo!"
    expect send("ana", "SHOUT 4 time")[1] == "VERDICT 4 ana right time | tem tempo!"
    expect send("ana", "CALLS")[1] == "CALL time = no pressure within 8 | tem tempo!"

    _ = send("tess", "LABEL pt-br time = tá livre!")
    expect receive("ana")[2] == "FITS tá livre!"
    expect join("rui", "pt-pt")[2] == "FITS tem tempo!"
  })
}

test "a learner with no label of his own gets another region's, but not another language's" {
  with_server(() => {
    start_sample_lesson()
    for line in ["LABEL de-ch time = Ziit!", "LABEL de-at time = Zeit!"] { teach(line) }
    for (tag, label) in [("de", "Zeit!"), ("de-de", "Zeit!"), ("de-ch", "Ziit!"), ("den", "time")] {
      expect join(tag, tag)[2] == "FITS on your left | {label}"
    }

    teach("LABEL de time = Ruhig!")
    for tag in ["de", "de-de"] { expect receive(tag)[2] == "FITS on your left | Ruhig!" }
    expect join("de-at", "de-at")[2] == "FITS on your left | Zeit!"
  })
}

test "the variety that shares the most parts is shown everywhere, until a shortening has a label" {
  with_server(() => {
    start_sample_lesson()
    _ = join("Ken", "ja")
    for line in ["LABEL zh-hans time = 有时间", "LABEL zh-hant-tw time = 有時間"] { teach(line) }
    (tag, label, later) = each(
      ("zh-hant", "有時間", "不急"),
      ("zh-hant-hk", "有時間", "不急"),
      ("zh", "有时间", "不急"),
      ("zh-hant-tw", "有時間", "有時間"),
    )
    expect join("mei", tag)[2] == "FITS on your left | {label}"
    expect send("mei", "CALLS").has("CALL time = no pressure within 8 | {label}")
    _ = send("Ken", "SHOUT 31 time")
    expect receive("mei")[0] == "VERDICT 31 Ken right time | {label}"

    teach("LABEL zh time = 不急")
    expect receive("mei")[2] == "FITS on your left | {later}"
  })
}

test "a label needs something to see, but only a call needs words" {
  with_server(() => {
    start_sample_lesson()
    _ = join("Ana", "es")
    for label in ["👈", "⏰", "👍🏽", "←", "!!"] {
      expect send("tess", "LABEL es on your left = {label}")[0] == "OK"
      expect receive("Ana")[2] == "FITS {label} | ¡solo!"
    }

    for line in ["LABEL es time = \u{200b}", "LABEL es time = \u{200f}", "DEFINE 👈 = open"] {
      expect send("tess", line) == ["ERR bad_arguments"]
    }
  })
}

test "two calls may share a label, and each is judged by its own conditions" {
  with_server(() => {
    start_sample_lesson()
    _ = join("Ana", "es")
    teach("LABEL es on your left = ¡solo!")
    expect receive("Ana")[2] == "FITS ¡solo! | ¡solo!"

    teach("LABEL es man on = ¡solo!")
    _ = receive("Ana")
    expect send("Ana", "SHOUT 31 man on")[..2]
      == ["OK wrong", "VERDICT 31 Ana wrong man on | ¡solo!"]
  })
}

test "labels outlast a new definition, but not a drop" {
  with_server(() => {
    start_lesson()
    for line in ["LABEL es time = solo", "DEFINE time = no pressure"] { _ = send("tess", line) }
    expect join("ana", "es")[2] == "FITS solo"

    _ = send("tess", "DROP time")
    expect send("tess", "LABEL es time = solo") == ["ERR unknown_call"]
    _ = send("tess", "DEFINE time = no pressure")
    expect receive("ana").last() == "FITS time"
  })
}
