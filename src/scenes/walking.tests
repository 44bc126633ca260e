// WALK and STOP.
import server/scenarios { close, wait }
import ../main {
  ask, brief, expect_refusal, losses_of, phone_losses, send, send_at_once, with_fork, with_house,
  with_rack, with_three_way,
}
import ../samples

const usage = "usage WALK radio room seconds room [seconds room]..."

test "a walk goes on after its script has gone, and stays in its last room" with scenarios {
  with_house(() => {
    expect ask("WALK phone lounge 2 hall 2 hall 2 bedroom").last() == "OK"
    close("a")
    wait(3s)
    expect phone_losses() == ["PATH router phone 62.10", "PATH mesh phone 62.95"]
    expect send("b", "PLACE phone hall\n") == "ERR busy phone\n"
    wait(3s)
    expect phone_losses() == ["PATH router phone 81.00", "PATH mesh phone 47.00"]
    expect send("b", "PLACE phone hall\n").ends_with("OK\n")
  })
}

test "STOP leaves a radio where it has got to" with scenarios {
  with_house(() => {
    _ = ask("WALK phone lounge 10 bedroom")
    wait(5s)
    expect send("b", "STOP phone\n") == "OK\n"
    stopped_at = phone_losses()
    expect stopped_at[0].starts_with("PATH router phone 6")
    wait(10s)
    expect phone_losses() == stopped_at
    expect send("b", "STOP phone\nSTOP tv\n") == "ERR not_walking phone\nERR unknown_radio tv\n"
  })
}

test "a walk needs a time in tenths of a second before each further room" with scenarios {
  with_house(() => {
    for rest in ["", "1", "0 hall", "-1 hall", "0.05 hall", "86400.1 hall", "1 hall 1", "hall 1"] {
      expect_refusal("WALK phone lounge {rest}", usage)
    }
  })
}

test "each step of a walk gets a second look" with scenarios {
  with_fork(() => {
    _ = send("watcher", "WATCH\n")
    expect ask("WALK p near 1 far 1 near")
      == ["PATH ap p 40.00 was 94.00 wanted 40.00", "PATH ap q 70.00 was 94.00 shared", "OK"]
    wait(2s)
    made = send("watcher", "").lines().filter_map(line => line.strip_prefix("* PATH ap p "))
    expect made.map(line => "{line.cut(' ').0}")
      == List.filled_by(21, step => "{90 - 5 * (step - 10).abs()}.00")
    expect ask("PATHS") == ["PATH ap p 40.00", "PATH ap q 70.00", "OK"]
  })
}

test "a walk's steps toward a loss that's out of range keep the other path near" with scenarios {
  with_rack(samples.house_with_shed(router: 48, mesh: 1000), () => {
    _ = send("watcher", "WATCH\n")
    _ = ask("WALK phone lounge 0.5 shed")  // The mesh is out of range from the first step on.
    expect ask("WAIT phone") == ["OK"]
    expect losses_of(brief(send("watcher", "")), "router phone") == List.filled(6, Text("48.00"))
  })
}

test "of two walks that share an attenuator and start at once, one is refused" with scenarios {
  with_house(() => {
    replies = send_at_once(["WALK phone lounge 60 hall\n", "WALK laptop lounge 60 hall\n"])
    expect replies.count(reply => reply.ends_with("OK\n")) == 1
    expect replies.count(reply => reply.starts_with("ERR busy ")) == 1
  })
}

// ## Walking together

test "a joined WALK takes each step as one change, and lasts as long as its longest route"
    with scenarios {
  with_house(() => {
    _ = send("watcher", "WATCH\n")
    expect ask("WALK phone lounge 2 bedroom & laptop bedroom 1 hall").last() == "OK"
    expect ask("WAIT laptop") == []
    wait(2s)
    expect send("a", "") == "OK\n"

    notices = brief(send("watcher", ""))
    expect notices.size == 21 * 5 + 1 and notices.last() == "* END phone,laptop arrived"
    steps = notices[..21 * 5].chunks(5).list()
    paths = ["router phone", "router laptop", "mesh phone", "mesh laptop"]
    for step in 1..=20 {
      expect steps[step][0] == "* STEP phone,laptop {step / 10}.{step % 10}"
      for at, line in steps[step][1..] {
        expect line.starts_with("* PATH {paths[at]} ") and line.contains(" wanted ")
      }
    }

    expect [5, 10, 20].map(step => paths.flat_map(path => losses_of(steps[step], path)).join(" "))
      == ["56.50 71.10 70.35 55.15", "64.70 62.10 62.55 63.15", "81.00 62.10 47.00 63.15"]
  })
}

test "a radio that stands still keeps its loss while the trunk moves" with scenarios {
  with_house(() => {
    _ = ask("LOSS router laptop 40.2")
    _ = send("watcher", "WATCH\n")
    expect ask("WALK phone hall 1 garden & laptop lounge").last() == "OK"
    wait(1s)
    heard = send("watcher", "")
    expect heard.cut_text("* STEP ").1?.contains("SWITCH trunk ") == true
    expect losses_of(brief(heard), "router laptop") == List.filled(11, Text("48.10"))
    expect losses_of(brief(heard), "router phone").last() == "97.20"
    expect send("a", "WAIT phone\n") == "OK\n"
  })
}

test "a joined WALK gets the first refusal that applies" with scenarios {
  with_house(() => {
    for parts in ["phone hall & laptop hall", "phone hall 1 garden &", "tv hall 1 hall & phone"] {
      expect_refusal("WALK {parts}", usage)
    }

    expect_refusal("WALK phone hall 1 attic & tv hall", "unknown_room attic")
    expect_refusal("WALK phone hall 1 garden & laptop hall 0.5 cupboard", "overload router")
    expect ask("WAIT phone") == ["ERR not_walking phone"]

    _ = ask("WALK laptop hall 60 hall")
    expect_refusal("WALK laptop hall & phone hall 1 garden & laptop hall", "twice router laptop")
    expect_refusal("WALK phone cupboard & laptop hall 1 hall", "busy laptop")
  })
}

test "the earliest check that fails refuses a walk, with the others wherever they'd be"
    with scenarios {
  with_three_way(() => {
    // Every room of these is fine with any other, but q is on 55 when p reaches its second.
    expect_refusal("WALK p near 1 mid & q near 2 mid", "conflict ap p")
    expect_refusal("WALK p near 1 desk 1 far & q near 1 desk", "overload ap")
    expect_refusal("WALK p near 1 far 1 desk & q near 1 near 1 desk", "conflict ap p")
  })
}

test "busy names a walk's first radio, and STOP on any radio stops them all" with scenarios {
  with_three_way(() => {
    _ = ask("WALK q far & p far 60 far")
    for request in ["PLACE p near", "LOSS ap r 49", "WALK r far 1 far"] {
      expect_refusal(request, "busy q")
    }

    expect ask("LOSS ap r 60") == ["PATH ap r 60.00 was 90.00 wanted 60.00", "OK"]
    expect send("on-p", "WAIT p\n") == "" and send("on-q", "WAIT q\n") == ""
    expect ask("STOP p\nWAIT q\nSTOP q") == ["OK", "ERR stopped", "ERR not_walking q"]
    expect send("on-p", "") == "ERR stopped\n" and send("on-q", "") == "ERR stopped\n"
  })
}

test "of two joined walks that start at once, one gets all its radios and the other none"
    with scenarios {
  with_three_way(() => {
    requests = ["WALK p far 60 far & q far\n", "WALK r mid & q mid 60 mid\n"]
    replies = send_at_once(requests)
    stops = ask("STOP p\nSTOP r")
    if replies[0].ends_with("OK\n") {
      expect replies[1] == "ERR busy p\n" and stops == ["OK", "ERR not_walking r"]
    } else {
      expect replies[0] == "ERR busy r\n" and stops == ["ERR not_walking p", "OK"]
    }
  })
}
