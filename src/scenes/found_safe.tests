// Accounting for people on someone's word, by s or w.
import server/scenarios { set_disk_fault }
import ./helpers {
  blip, down, end, is_ringing, logbook, logged_during, press, roll_call, run_demo_fans,
  run_with_booster_stopped, screen, send, send_line, shows, start_board, with_crew_below,
}

with scenarios

test "a named person's word accounts for someone once the air is back, until they're caught again" {
  with_crew_below(board => {
    run_with_booster_stopped(1)
    press(board, "\t{down}sLuis\r!")
    expect shows(board, "Not recorded: Juan Quispe (tag 102) was last seen at deep-stope")

    run_demo_fans(1)
    press(board, "Samuel\r\x1b")
    expect shows(board, "MISSING (2)")
    press(board, "SLuis\r!")
    expect shows(board, "MISSING (1): Pedro Choque") and shows(board, "deep-stope Juan Quispe")

    send(["tag 101 at deep-stope"])
    expect shows(board, "MISSING (1): Pedro Choque IN A SHUT TUNNEL: deep-stope (3)")

    run_with_booster_stopped(1)
    press(board, "m")
    caught = "09:00 deep-stope fan booster stopped"
    expect screen(board)
      .replace("│", "")
      .contains(
        [
          "Pedro Choque {caught} MISSING at deep-stope",
          "Juan Quispe {caught} MISSING at deep-stope",
          "Rosa Mamani {caught} MISSING at deep-stope",
          "Juan Quispe {caught} 09:00 safe, says Luis",
        ].join("  ")
      )
  })
}

test "an s that's pressed before someone is caught doesn't account for them" {
  with_crew_below(board => {
    press(board, "\t{down}s")
    blip("booster")
    press(board, "Luis\r!")
    expect shows(board, "Not recorded") and shows(board, "MISSING (2)")
  })
}

test "w accounts for a crew that a blip caught, who stay below and on the muster" {
  with_crew_below(board => {
    blip("main")
    before = logbook().lines().size
    press(board, "\t{end}wLuis\r")
    expect shows(board, "MISSING (3)") and shows(board, "Account for 3 of the crew Cóndor")
    expect shows(board, `"Luis"?`) and shows(board, "│ Rosa Mamani, Juan Quispe, Pedro Choque │")

    press(board, "!")
    expect not is_ringing(board) and logbook().lines().size == before + 3
    expect logbook().contains("Juan Quispe (tag 102) is accounted for: safe, says Luis.\n")
    expect shows(board, "3 below") and shows(board, "SHUT TUNNEL: north-drive (1), deep-stope (2)")
    expect roll_call(board).count(line => line.ends_with("safe, says Luis, 08 Jan 09:00")) == 3
    board.signal(:kill)

    restarted = start_board()
    press(restarted, "m")
    expect shows(restarted, "Muster: 0 missing")
    expect screen(restarted).count("09:00 safe, says Luis") == 3
  })
}

test "w works from a member who isn't missing, even after a restart, until nobody is left" {
  is_restarted = each(false, true)
  with_crew_below(first => {
    blip("booster")
    if is_restarted { first.signal(:kill) }
    board = if is_restarted { start_board() } else { first }
    press(board, "WEva\r!m")
    expect screen(board).count("safe, says Eva") == 2 and not screen(board).contains("Rosa")

    before = logbook()
    press(board, "mWEva\r!")
    expect shows(board, "Not recorded: nobody in the crew Cóndor") and logbook() == before
  })
}

test "w leaves other crews and other unknown tags missing" {
  with_crew_below(board => {
    for tag in [201, 998, 999] { send_line("2027-01-08T08:59:50Z tag {tag} at deep-stope") }
    blip("booster")
    expect shows(board, "MISSING (5)")
    press(board, "\t{down}{down}wLuis\r!")
    expect shows(board, "MISSING (3): Inés Condori, Unknown tag 998, Unknown tag 999")
    press(board, "{down}{down}wLuis\r!")
    expect shows(board, "MISSING (2): Inés Condori, Unknown tag 999") and is_ringing(board)
  })
}

test "someone who comes out while w's box is open keeps that account" {
  with_crew_below(board => {
    blip("main")
    press(board, "mwLuis\r")
    send(["tag 103 out portal"])
    expect shows(board, "Account for 2 of the crew")
      and shows(board, "│ Rosa Mamani, Juan Quispe │")
    press(board, "!")
    expect shows(board, "Pedro Choque 09:00 deep-stope fan main stopped 09:00 out by portal")
    expect shows(board, "Muster: 0 missing") and screen(board).count("safe, says Luis") == 2
    expect logbook().count("Pedro Choque (tag 103) is accounted for") == 1
  })
}

test "someone who is caught while w's form is open stays missing until another w" {
  with_crew_below(board => {
    blip("booster")
    press(board, "\t{down}w")
    send(["tag 101 at east-drive"])
    blip("east")
    press(board, "Luis\r!")
    expect shows(board, "MISSING (1): Rosa Mamani") and is_ringing(board)
    press(board, "wLuis\r!")
    expect logbook().ends_with("Rosa Mamani (tag 101) is accounted for: safe, says Luis.\n")
    expect logbook().count("safe, says Luis") == 3 and not is_ringing(board)
  })
}

test "a word that was begun before gas came and went is refused, and a fresh one counts" {
  (key, left) = each(("w", "Muster: 0 missing"), ("s", "MISSING (1): Pedro Choque"))
  with_crew_below(board => {
    blip("booster")
    run_demo_fans(3)
    press(board, "\t{down}{key}")
    for reading in [400, 2] {
      send(["air deep-stope co {reading}"])
      run_demo_fans(1)
    }

    press(board, "Luis\r!")
    expect shows(board, "Not recorded") and shows(board, "MISSING (2)")
    expect not logbook().contains("Luis")
    press(board, "{key}Luis\r!m")
    expect shows(board, left)
  })
}

test "neither w nor a sighting from between two blips accounts for someone whom both caught" {
  with_crew_below(board => {
    blip("main")
    run_demo_fans(2)
    press(board, "\t{down}w")
    run_demo_fans(5)
    blip("booster")
    run_demo_fans(1)
    press(board, "Luis\r!")
    expect shows(board, "MISSING (2): Juan Quispe, Pedro Choque")
    expect logbook().ends_with("Rosa Mamani (tag 101) is accounted for: safe, says Luis.\n")

    run_demo_fans(2)
    send_line("2027-01-08T09:00:08Z tag 103 at portal")
    expect shows(board, "portal Pedro Choque") and shows(board, "MISSING (2)")
    run_demo_fans(1)
    send(["tag 103 at portal"])
    expect shows(board, "MISSING (1): Juan Quispe")
  })
}

test "neither a stray name nor w with a full disk accounts for a crew, even once it's mended" {
  with_crew_below(board => {
    blip("booster")
    before = logbook()
    press(board, "\t{down}Walter\r\x1b")
    expect shows(board, "MISSING (2)") and logbook() == before

    set_disk_fault(:full)
    press(board, "wLuis\r!")
    expect shows(board, "Not recorded: pit/logbook.txt") and shows(board, "MISSING (2)")
    set_disk_fault(:ok)
    expect is_ringing(board) and shows(board, "MISSING (2)") and logbook() == before
  })
}

test "w's box counts those in a closed tunnel apart from those who were caught again" {
  with_crew_below(board => {
    blip("main")
    press(board, "\t{end}w")
    send(["air east-drive co 85", "tag 103 at east-drive"])
    blip("booster")
    press(board, "Luis\r")
    expect shows(board, "Account for 1 of the crew Cóndor") and shows(board, "│ Rosa Mamani │")
    hints = screen(board).cut_text("1 will stay MISSING, as their last place is CLOSED").1 else ""
    expect hints.contains("1 will stay MISSING, as they were caught again")

    expect logged_during(() => press(board, "!"))
      == ["Rosa Mamani (tag 101) is accounted for: safe, says Luis."]
    expect shows(board, "Accounted for 1 of the crew Cóndor, on the word of Luis.")
  })
}

test "s's form and its refusal both say that the person has been caught since" {
  with_crew_below(board => {
    blip("booster")
    press(board, "\t{down}s")
    blip("booster")
    reason = "Juan Quispe (tag 102) has been caught since s was"
    expect shows(board, reason) and shows(board, "pressed")
    press(board, "Luis\r!")
    expect shows(board, "Not recorded: {reason} pressed.")
  })
}
