// Defining and dropping calls, and keeping each change to them.
import server/scenarios { power_loss, set_disk_fault, start }
import ../main { join, receive, send, start_lesson, start_sample_lesson, teach, with_server }

with scenarios

test "the board lists the calls that fit" {
  with_server(() => {
    start_lesson()
    expect join("ana")[2] == "FITS time"
    expect send("ana", "MOVE a9 0 5")[3] == "FITS"
    expect send("ana", "MOVE a9 0 4")[3] == "FITS man on"

    _ = send("tess", "DEFINE Back! = open behind")
    expect receive("ana")[2] == "FITS Back! | man on"
    _ = send("tess", "DROP back")
    expect receive("ana")[2] == "FITS man on"
    expect send("tess", "DROP back").last() == "ERR unknown_call"
  })
}

test "defining a call again replaces it" {
  with_server(() => {
    start_lesson()
    _ = send("tess", "DEFINE Man on! = pressure behind")
    expect send("tess", "CALLS") == [
      "CALL Man on! = pressure behind | Man on!",
      "CALL time = no pressure within 8 | time",
      "OK",
    ]
  })
}

test "conditions are listed in their shortest form, and may be ones that can never hold" {
  with_server(() => {
    start_sample_lesson()
    teach("DEFINE never = PRESSURE across within 5.0")
    teach("DEFINE any = open anywhere within 126")
    calls = send("tess", "CALLS")
    expect calls.has("CALL any = open | any") and calls.has("CALL never = pressure across | never")

    lines = send("tess", "SHOUT 31 never")
    expect lines[0] == "OK wrong" and lines[3] == "BECAUSE h9=carrier"
  })
}

// ## Failures

test "whatever fails, a call that was confirmed is kept" {
  with_server(() => {
    start_lesson()
    reply = simulate(() => send("tess", "DEFINE back = open behind"))

    fits = join("ana")[2]
    expect fits == "FITS back | time" or (fits == "FITS time" and not reply.has("OK"))
  })
}

test "whatever fails, a label that was confirmed is kept" {
  with_server(() => {
    start_lesson()
    _ = send("tess", "LABEL es time = tiempo")
    reply = simulate(() => send("tess", "LABEL es time = solo"))

    fits = join("ana", "es")[2]
    expect fits == "FITS solo" or (fits == "FITS tiempo" and not reply.has("OK"))
  })
}

test "whatever fails, a drop that was confirmed is kept, and a call and its labels go together" {
  with_server(() => {
    start_lesson()
    for line in ["LABEL es time = solo", "LABEL sv time = tid"] { _ = send("tess", line) }
    reply = simulate(() => send("tess", "DROP time"))

    is_dropped = join("ana", "es")[2] == "FITS"
    expect is_dropped or not reply.has("OK")

    // Defining it again would show any label that was left behind.
    start_lesson("tom")
    expect [join("eva", "es")[2], join("bo", "sv")[2]]
      == if is_dropped { ["FITS time", "FITS time"] } else { ["FITS solo", "FITS tid"] }
  })
}

test "each kind of change to the calls survives a power failure as soon as it's confirmed" {
  with_server(() => {
    start_lesson()
    (line, fits) = each(
      ("DEFINE back = open behind", "FITS back | time"),
      ("DEFINE time = pressure", "FITS"),
      ("LABEL es time = solo", "FITS solo"),
      ("DROP time", "FITS"),
    )
    expect send("tess", line)[0] == "OK"
    power_loss()
    start([])
    expect join("ana", "es")[2] == fits
  })
}

test "a change to the calls that's refused or can't be saved is shown to nobody" {
  with_server(() => {
    start_lesson()
    board = join("ana", "es")
    for line in ["DROP back", "LABEL es back = atrás"] {
      expect send("tess", line) == ["ERR unknown_call"]
    }

    set_disk_fault(:full)
    for line in ["DEFINE time = pressure", "LABEL es time = solo", "DROP time"] {
      expect send("tess", line) == ["ERR not_saved"]
    }

    expect receive("ana").is_empty()
    expect join("eva", "es") == board
  })
}

test "a change whose sync fails isn't confirmed" {
  with_server(() => {
    start_lesson()
    set_disk_fault(:error)
    expect send("tess", "DROP time") == ["ERR maybe_saved"]
  })
}
