import test_tabs { open_tab }
import server/scenarios { Reply, anonymous, checkpoint, wait }
import ./main { play }
import ./people
import ./reset
import ./helpers/accounts { joined, mailed_code, post_join, sign_in_by_form, signed_in }
import ./helpers/dorm { Dorm, agreed_dorm, usual_draft }
import ./helpers/office { drafted }

test "signing in takes the right password, which its owner can change" with scenarios, test_tabs {
  play(() => {
    (_, tab) = (joined("ann"), open_tab("/"))
    sign_in_by_form(tab, "ann", "a-wrong-one")
    expect tab.is_visible("Those details don't match an account.")
    sign_in_by_form(tab, "ann", "a-password")
    tab.visit("/account")
    tab.type("Current password", "a-password")
    tab.type("New password", "another-password")
    tab.click("Change password")
    expect tab.is_visible("Your password has been changed.")
  })
}

test "signing out hides a student's screens, and leaves them in the draft"
    with scenarios, test_tabs {
  play(() => {
    Dorm { officer, ann, .. } = agreed_dorm()
    tab = ann.client.open_tab("/")
    tab.click("Account menu")
    tab.click("Sign out")
    tab.visit("/requests")
    expect tab.is_visible("Sign in") and not tab.is_visible("Requests")
    expect drafted(officer) == usual_draft
  })
}

test "nobody joins without the code that was mailed to their address" with scenarios {
  play(() => {
    since = checkpoint()
    _ = post_join("ann", none)
    expect post_join("bo", mailed_code("ann", since)).contains("That code is wrong")
    expect anonymous().send(Server.account.sign_in("bo@example.com", "a-password")) fails _
  })
}

const blank_name = "Enter a name with at least one letter or digit."

test "nobody joins with a name that can't be seen" with scenarios, test_tabs {
  play(() => {
    tab = open_tab("/")
    tab.click("Create an account")
    tab.type("Email", "ann@example.com")
    tab.type("Name", each("\u{3164}", "\u{2800}"))
    tab.type("Password", "a-password")
    tab.click("Join")
    expect tab.is_visible(blank_name) and not tab.is_visible("We've emailed you a code.")
  })
}

// Gives the name by joining or in an invitation.
fn post_name(name: UserName, email: Str, is_invited: Bool, code: Text? = none) -> Reply {
  if is_invited {
    return signed_in("admin").post_call(Server.people.invite(name, email, :student))
  }

  anonymous().post_call(Server.account.join(name, email, "a-password", code))
}

test "a name with no visible letter or digit is refused, and nobody is mailed" with scenarios {
  play(() => {
    (is_invited, since) = (each(true, false), checkpoint())
    names: List<UserName> = [
      "\u{3164}",
      "\u{2800}",
      "\u{115f}\u{1160}",
      "\u{ffa0}",
      "\u{13441}\u{13442}",
      "\u{a0}\u{3164}",
      "\u{200b} \u{2800}",
      "\u{301}",
      "-.'",
      "🛏",
    ]

    for name in names {
      expect post_name(name, "ann@example.com", is_invited).contains(blank_name)
    }

    wait(1m)
    expect since.outgoing_calls("MAIL").is_empty()
  })
}

test "a name with a letter or digit in any script is taken as it's typed" with scenarios {
  play(() => {
    (is_invited, since) = (each(true, false), checkpoint())
    names: List<UserName> = ["李", "O'Neil", "민수", "ليلى", "7", "७", "\u{3164}é"]
    for at, name in names {
      email: Text = "s{at}@example.com"
      _ = post_name(name, email, is_invited)
      code = mailed_code("s{at}", since)
      if is_invited {
        anonymous().send(Server.reset.set_password(code, "a-password"))
      } else {
        _ = post_name(name, email, is_invited, code: code)
      }

      expect signed_in("s{at}").send(Server.account.my_name()) == name
    }
  })
}
