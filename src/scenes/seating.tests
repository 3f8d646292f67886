// Tests how people and house merchants come to a table and go from it, and who may start a game.
import tasks
import server/scenarios { close, wait }
import ../refusal { Refusal }
import ../words
import ./scene { glance, hear, lopsided, refused, say, start_game, start_rehearsed, with_server }
import ./wording { cy_alone, goodbye, leaving_with_part, you_leave }

test "merchants hear who comes and goes at their own table" with scenarios {
  with_server(() => {
    expect say("ann", "join ann") == "ann joins table bazaar. Seated: ann.\n"
    expect say("cy", "join cy docks\r") == "cy joins table docks. Seated: cy.\n"
    expect say("bob", "join bob") == "bob joins table bazaar. Seated: ann, bob.\n"
    expect say("bob", "leave") == you_leave
    expect hear("ann") == "bob joins table bazaar. Seated: ann, bob.\nbob leaves the table.\n"
    expect hear("cy") == ""
  })
}

test "a name is held until its connection ends" with scenarios {
  with_server(() => {
    _ = say("first", "join ann")
    expect say("first", "join bob docks") == refused(:already_seated)
    expect say("second", "join ANN") == refused(:name_taken)
    if each(true, false) { close("first") } else { expect say("first", "quit") == goodbye }
    wait(1s)
    expect say("second", "join ann") == "ann joins table bazaar. Seated: ann.\n"
  })
}

test "a merchant can't be named you, though a table can" with scenarios {
  with_server(() => {
    expect say("ann", each("join you", "join YOU docks")) == "! Please choose another name.\n"
    expect say("ann", "join ann you") == "ann joins table you. Seated: ann.\n"
    expect say("bob", "join you2") == "you2 joins table bazaar. Seated: you2.\n"
  })
}

// The names that are tried are the server's own words, typed in any case.
test "no news of a rival begins with the word that the server uses for the reader" with scenarios {
  with_server(() => {
    _ = say("reader", "join reader")
    pronoun = say("reader", "leave").cut(' ').0.lower_ascii()
    vocabulary = "{words.help} {Refusal.all.map(refusal => refusal.advice).join(" ")}".lower_ascii()
    names = Set.of(vocabulary.words().filter(word => word.bytes.all(byte => byte.is_letter())))
    expect names.has(pronoun)
    _ = say("reader", "join reader")
    for name in names {
      for typed in [copy name, name.upper_ascii()] {
        reply = say("rival", "join {typed}\nleave")
        for line in glance("reader").lines() { expect line.cut(' ').0 != pronoun }
        expect reply.starts_with("{name} joins") == (name != pronoun)
      }
    }
  })
}

test "of seven who join at once, five get a seat" with scenarios {
  with_server(() => {
    replies = simulate(only: [], () => tasks.map_index(7, i => say("p{i}", "join p{i}")))
    expect replies.count(reply => reply == refused(:table_full)) == 2
    expect replies.count(reply => reply.contains("joins table bazaar")) == 5
  })
}

test "a game needs two merchants, and takes no more once it has begun" with scenarios {
  with_server(() => {
    _ = say("ann", "join ann")
    expect say("ann", "start") == refused(:too_few)
    expect say("ann", lopsided) == refused(:no_game)
    expect say("ann", "clues") == refused(:no_game)
    expect say("ann", "look") == "Table bazaar is waiting for someone to say start. Seated: ann.\n"
    _ = say("ann", "leave")
    _ = start_game(["ann", "bob"])
    expect say("bob", "start") == refused(:already_started)
    expect say("cy", "join cy") == refused(:table_busy)
  })
}

test "when everyone says start at once, one game begins" with scenarios {
  with_server(() => {
    for i in 0..3 { _ = say("p{i}", "join p{i}") }
    heard = simulate(only: [], () => tasks.map_index(3, i => say("p{i}", "start") + hear("p{i}")))
    expect heard.all(text => text.count("The game begins.") == 1)
    expect heard.count(text => text.contains(refused(:already_started))) == 2
  })
}

test "an invited merchant is announced, and is numbered within its kind and its table"
    with scenarios {
  with_server(() => {
    _ = say("ann", "join ann\ninvite master")
    _ = say("bob", "join bob")
    _ = hear("ann")
    for (kind, news) in [
      ("Apprentice", "apprentice1 joins table bazaar. Seated: ann, master1, bob, apprentice1.\n"),
      ("master", "master2 joins table bazaar. Seated: ann, master1, bob, apprentice1, master2.\n"),
    ] {
      expect say("bob", "INVITE {kind}") == news
      expect hear("ann") == news
    }

    expect say("ann", "invite master") == "! Every seat is taken.\n"
    expect say("cy", "join cy docks\ninvite master").ends_with("Seated: cy, master1.\n")
  })
}

test "a lone merchant is told how to get a rival, who counts for the orders and has no key"
    with scenarios {
  with_server(() => {
    _ = say("ann", "join ann")
    expect say("ann", "start")
      == "! A game needs at least two merchants. To add one, say: invite apprentice\n"
    expect say("ann", "INVITE Apprentice")
      == "apprentice1 joins table bazaar. Seated: ann, apprentice1.\n"
    opening = say("ann", "start")
    expect opening.contains("\n5 customers will come today.\n") and opening.count("rejoin") == 1
    expect say("ann", "invite master") == "! The game has started already.\n"
  })
}

test "a stranger can't invite, or take a house merchant's name" with scenarios {
  with_server(() => {
    expect say("cy", "invite master") == "! You aren't at a table. Say: join NAME\n"
    expect say("cy", "join master4 docks") == "! Please choose another name.\n"
    expect say("cy", "join master5 docks") == "master5 joins table docks. Seated: master5.\n"
    expect say("cy", each("invite", "invite master 2"))
      == "! Say: invite apprentice, or invite master\n"
  })
}

test "a table is freed when its last person goes, with no reckoning but their part" with scenarios {
  has_started = each(false, true)
  with_server(() => {
    left = if has_started {
      leaving_with_part("ann", start_rehearsed(["ann", "master", "master"], 1).weights)
    } else {
      _ = say("ann", "join ann\ninvite master\ninvite master")
      Text(you_leave)
    }

    (line, reply) = each(("leave", left), ("quit", goodbye))
    expect say("ann", line) == reply
    expect say("cy", "join cy") == cy_alone
    wait(5m)
    expect glance("cy") == ""
  })
}

test "a waiting table is freed when its last person's connection is lost" with scenarios {
  with_server(() => {
    _ = say("ann", "join ann\ninvite master")
    close("ann")
    wait(1s)
    expect say("cy", "join cy") == cy_alone
  })
}

test "a dismissal frees a house merchant's seat and number, and nobody else's" with scenarios {
  with_server(() => {
    _ = say("ann", "join ann\ninvite master\ninvite master\ninvite apprentice")
    expect say("ann", "dismiss master1") == "master1 leaves the table.\n"
    expect say("ann", "invite master")
      == "master1 joins table bazaar. Seated: ann, master2, apprentice1, master1.\n"
    for name in ["ann", "master3", "zoë"] {
      expect say("ann", "dismiss {name}") == "! No house merchant here has that name.\n"
    }

    expect say("ann", "dismiss") == "! Say: dismiss NAME\n"
    expect say("cy", "dismiss master1") == refused(:not_seated)
    expect say("cy", "join cy docks\ndismiss master1").ends_with(refused(:not_house))
  })
}

test "a person replaces a house merchant at a full table, unless they're refused" with scenarios {
  with_server(() => {
    _ = say("ann", "join ann\ninvite master\ninvite master\ninvite master\ninvite apprentice")
    expect say("ann", "invite master") == "! Every seat is taken.\n"
    expect say("bob", "join ann") == "! Someone at that table has that name.\n"
    expect say("bob", "join apprentice1") == refused(:reserved_name)
    expect say("di", "join di docks\njoin di").ends_with(refused(:already_seated))
    expect hear("ann") == ""

    joined = "bob joins table bazaar. Seated: ann, master1, master2, master3, bob.\n"
    expect say("bob", "join bob") == joined
    expect hear("ann") == "apprentice1 leaves the table.\n{joined}"
    _ = say("ann", "start")
    for line in ["invite master", "dismiss master1"] {
      expect say("ann", line) == "! The game has started already.\n"
    }

    expect say("cy", "join cy") == refused(:table_busy)
  })
}

test "the one who is replaced was invited last, whatever its number" with scenarios {
  with_server(() => {
    _ = say("ann", "join ann\ninvite master\ninvite master\ndismiss master1\ninvite master")
    _ = say("bob", "join bob")
    expect say("cy", "join cy").ends_with("Seated: ann, master2, master1, bob, cy.\n")
    expect say("di", "join di").ends_with("Seated: ann, master2, bob, cy, di.\n")
    expect say("ed", "join ed").ends_with("Seated: ann, bob, cy, di, ed.\n")
    expect say("flo", "join flo") == refused(:table_full)
  })
}

test "when people join and invite at once, the people get the seats" with scenarios {
  with_server(() => {
    _ = say("ann", "join ann\ninvite master")
    replies = simulate(only: [], () => tasks.map_index(6, i => {
      say("p{i}", "join p{i}\ninvite master\ndismiss master2\ninvite apprentice")
    }))

    expect replies.count(reply => reply.starts_with(refused(:table_full))) == 2
    heard = say("ann", "look")
    seatings = heard.lines().filter_map(line => line.cut_text("Seated: ").1)
    expect seatings.all(names => names.count(",") <= 4)
    expect seatings.last() is some(names) and names.count(", p") == 4
  })
}
