// Joining a server that has JOIN_CODES set.
import tasks
import server/scenarios {
  anonymous, as_user, checkpoint, count_files_containing, kill, run_command, start, wait,
  write_file,
}
import ../main
import ./steps {
  first_code, join, log_in, post_login, refusal_of, second_code, third_code, with_server,
  with_two_codes,
}

const bad_code: (Int, Text) = (403, "bad_code")

test "a missing, unknown or used code gets the same refusal, and makes no account" with scenarios {
  with_two_codes(() => {
    missing = anonymous().post("/join", `{"name":"bo","password":"bo password"}`)
    expect refusal_of(missing) == bad_code
    expect join("ann", first_code).status() == 200

    codes: List<Text> = [
      first_code,
      third_code,
      "",
      " {second_code}",
      "{second_code}\n",
      "{second_code}\u{0}",
      second_code.upper_ascii(),
    ]
    for code in codes {
      for name in ["bo", "ann"] {
        refusal = join(name, code)
        expect refusal.status() == 403 and refusal.body == missing.body
      }
    }

    number = anonymous().post("/join", `{"name":"bo","password":"bo password","code":5}`)
    expect refusal_of(number) == bad_code
    expect post_login("bo").status() == 401
  })
}

test "a code is used up only by a join that succeeds, and is never shown" with scenarios {
  with_two_codes(() => {
    since = checkpoint()
    replies = [
      join("ann", first_code),
      join("ann", second_code),
      anonymous().post("/join", "name=bo&password=x&code={second_code}", :form),
      anonymous().post("/join", "name=bo&password=bo+password&code={second_code}", :form),
      join("cy", second_code),
      join("cy", third_code),
    ]

    expect replies.map(reply => reply.status()) == [200, 409, 400, 200, 403, 403]
    expect as_user("ann").with_login(replies[0]).get("/plans").status() == 200

    wait(10s)
    for code in [first_code, second_code, third_code] {
      expect not replies.any(reply => reply.contains(code))
      expect since.places_reached(code).is_empty()
    }

    expect count_files_containing(first_code) == 1  // That's codes.txt.
  })
}

test "a code stays used after its member leaves, and one of five joins at once gets a new one"
    with scenarios {
  with_two_codes(() => {
    ann = as_user("ann").with_login(join("ann", first_code))
    expect join("bo", second_code).status() == 200
    expect ann.delete("/me").status() == 204
    wait(1m)

    write_file("codes.txt", "{first_code}\n{second_code}\n{third_code}\n")
    expect refusal_of(join("cy", third_code)) == bad_code
    kill()
    start([])
    expect refusal_of(join("ann", first_code)) == bad_code
    expect log_in("bo").get("/plans").status() == 200

    replies = simulate(only: [], () => tasks.map_index(5, i => join("rider{i}", third_code)))
    expect replies.count(reply => reply.status() == 200) == 1
    expect replies.count(reply => reply.status() != 200 and refusal_of(reply) == bad_code) == 4
    for i, reply in replies {
      expect (post_login("rider{i}").status() == 200) == (reply.status() == 200)
    }
  })
}

test "whatever fails, a code is used up exactly if it made an account" with scenarios {
  set_time_limit(5m)
  with_two_codes(() => {
    joined = simulate(() => join("ann", first_code))
    start([])
    has_account = post_login("ann").status() == 200
    if joined.end is :status(200) { expect has_account }
    expect join("bo", first_code).status() == if has_account { 403 } else { 200 }
  })
}

test "a code is ignored without the setting, and an empty file lets only members in"
    with scenarios {
  with_server(() => {
    for name in ["ann", "bo"] { expect join(name, first_code).status() == 200 }
    expect anonymous().post("/join", `{"name":"di","password":"di password","code":5}`).status()
      == 200

    write_file("codes.txt", "")
    start(["JOIN_CODES=codes.txt"])
    expect log_in("ann").get("/plans").status() == 200
    for code in [first_code, ""] { expect refusal_of(join("cy", code)) == bad_code }

    write_file("codes.txt", first_code)
    start([])
    expect join("cy", first_code).status() == 200
  })
}

test "the server says why it won't start with a short code or no file" with scenarios {
  (file, reason) = each(("codes.txt", "line 2 has under 16"), ("missing.txt", "can't be read"))
  scenarios.run(main.main, autostart: false, settings: ["JOIN_CODES={file}"], () => {
    write_file("codes.txt", "{first_code}\nshort\n")
    ended = run_command("")
    expect ended.exit_code == 2 and ended.stderr.contains(reason)
    expect not ended.stderr.contains("short") and not ended.stderr.contains(first_code)
  })
}
