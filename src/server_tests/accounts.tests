// Signing up, and logging in and out.
import server/scenarios { anonymous, as_user, kill, start, wait }
import ../main { with_server }
import ./gym { Gym, set_up_gym }
import ./replies { is_refused }
import ./requests { found, join, log_in, sign_up }

test "once a join code is set, signing up needs it, and logging in doesn't" with scenarios {
  with_server(() => {
    expect join("ann").status() == 200
    start(["JOIN_CODE=chalk-2027"])
    expect log_in("ann").status() == 200

    expect is_refused(join("dee"), 403, "bad_code")
    for wrong in [
      `"Chalk-2027"`,
      `"chalk-202"`,
      `"chalk-20270"`,
      `"chalk-2027 "`,
      `"chalk-2027\u0000"`,
      `""`,
      `null`,
      `true`,
      `2027`,
      `["chalk-2027"]`,
    ] {
      expect is_refused(join("dee", ",\"code\":{wrong}"), 403, "bad_code")
    }

    expect log_in("dee").status() == 401

    // A stranger doesn't learn that a name is taken.
    expect is_refused(join("ann"), 403, "bad_code")

    dee = as_user("dee").with_login(join("dee", `,"code":"chalk-2027"`))
    expect dee.get("/competitions").status() == 200
    form = "name=eve&password=chalk+bag+7a"
    expect is_refused(anonymous().post("/join", form, :form), 403, "bad_code")
    expect anonymous().post("/join", "{form}&code=chalk-2027", :form).status() == 200
  })
}

test "with no join code, or an empty one, a sign-up's code is ignored" with scenarios {
  with_server(() => {
    start(each<List<Text>>([], ["JOIN_CODE="]))
    expect join("dee", each("", `,"code":"anything"`, `,"code":7`)).status() == 200
    expect anonymous().post("/join", "name=eve&password=chalk+bag+7a", :form).status() == 200
  })
}

test "an email address isn't taken as a name, since no chief could add it to a team"
    with scenarios {
  with_server(() => {
    refused = join("bo@gym.example")
    expect refused.status() == 400 and refused.text_at("error") == "bad_name"
  })
}

test "whoever can sign up can be added to a team, and dismissed, by that name" with scenarios {
  set_time_limit(5m)
  with_server(() => {
    ann = sign_up("ann")
    cup = found(ann, "Cup")
    punctuation = List
      .filled_by(95, i => Char(u8(32 + i)))
      .filter(c => c is not 'a'..='z' | 'A'..='Z' | '0'..='9')
    for mark in punctuation + "ëİß😀".char_list() {
      for name in ["{mark}bo", "b{mark}o", "bo{mark}"] {
        wait(10m)  // Sign-ups have a rate limit.
        joined = join(name)
        if joined.status() == 400 {
          expect mark is '/' | '\\' | '@' | ' '
          continue
        }

        setter = as_user("bo").with_login(joined)
        seat = "{cup}/setters/{name.percent_encode()}"
        expect ann.put(seat, "").status() == 204 and setter.get(cup).status() == 200
        expect ann.delete(seat).status() == 204 and setter.get(cup).status() == 404
      }
    }
  })
}

test "logging out ends just that tablet's session, even after a restart" with scenarios {
  with_server(() => {
    Gym { bo, cup, .. } = set_up_gym()
    second_tablet = as_user("bo").with_login(log_in("bo"))
    expect second_tablet.get(cup).status() == 200
    expect second_tablet.post("/logout", "").status() == 204
    expect second_tablet.get(cup).status() == 401 and bo.get(cup).status() == 200
    kill()
    start([])
    expect second_tablet.get(cup).status() == 401 and bo.get(cup).status() == 200
  })
}
