// Tests how house merchants come to a table and go from it, through the real main.
import server/scenarios { close, wait }
import ./scene { glance, hear, say, with_server }

const cy_alone = "cy joins table bazaar. Seated: cy.\n"

test "an invited merchant is announced, and is numbered within its kind and its table"
    with scenarios {
  with_server(() => {
    _ = say("ann", "join ann\ninvite master")
    _ = say("bob", "join bob")
    _ = hear("ann")
    for (kind, news) in [
      ("Apprentice", "apprentice1 joins table bazaar. Seated: ann, master1, bob, apprentice1.\n"),
      ("master", "master2 joins table bazaar. Seated: ann, master1, bob, apprentice1, master2.\n"),
    ] {
      expect say("bob", "INVITE {kind}") == news
      expect hear("ann") == news
    }

    expect say("ann", "invite master") == "! Every seat is taken.\n"
    expect say("cy", "join cy docks\ninvite master").ends_with("Seated: cy, master1.\n")
  })
}

test "a lone merchant is told how to get a rival, who counts for the orders and has no key"
    with scenarios {
  with_server(() => {
    _ = say("ann", "join ann")
    expect say("ann", "start")
      == "! A game needs at least two merchants. To add one, say: invite apprentice\n"
    expect say("ann", "INVITE Apprentice")
      == "apprentice1 joins table bazaar. Seated: ann, apprentice1.\n"
    opening = say("ann", "start")
    expect opening.contains("\n5 customers will come today.\n") and opening.count("rejoin") == 1
    expect say("ann", "invite master") == "! The game has started already.\n"
  })
}

test "a stranger can't invite, or take a house merchant's name" with scenarios {
  with_server(() => {
    expect say("cy", "invite master") == "! You aren't at a table. Say: join NAME\n"
    expect say("cy", "join master4 docks") == "! Please choose another name.\n"
    expect say("cy", "join master5 docks") == "master5 joins table docks. Seated: master5.\n"
    expect say("cy", each("invite", "invite master 2"))
      == "! Say: invite apprentice, or invite master\n"
  })
}

test "a table is freed when its last person goes, with no reckoning" with scenarios {
  opener = each("look", "start")
  with_server(() => {
    _ = say("ann", "join ann\ninvite master\ninvite master\n{opener}")
    _ = hear("ann")
    (line, reply) = each(("leave", "You leave table bazaar.\n"), ("quit", "Goodbye.\n"))
    expect say("ann", line) == reply
    expect say("cy", "join cy") == cy_alone
    wait(5m)
    expect glance("cy") == ""
  })
}

test "a waiting table is freed when its last person's connection is lost" with scenarios {
  with_server(() => {
    _ = say("ann", "join ann\ninvite master")
    close("ann")
    wait(1s)
    expect say("cy", "join cy") == cy_alone
  })
}
