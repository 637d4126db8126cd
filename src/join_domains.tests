import test_tabs { css, open_tab }
import server/scenarios { anonymous, checkpoint, kill, start, wait }
import ./account
import ./main { play }
import ./people
import ./reset
import ./helpers/accounts { code_mailed_to, invited, joined, mailed_code, signed_in }

with scenarios

const college = "college.example,law.college.example"
const refusal = "Use an address that ends in @college.example or @law.college.example."

fn restart_with(domains: Str) {
  kill()
  start(["JOIN_DOMAINS={domains}"])
}

fn send_join(email: Str, code: Text?) {
  anonymous().send(Server.account.join("Ann", email, "a-password", code))
}

fn join_and_sign_in(email: Str) {
  since = checkpoint()
  send_join(email, none)
  send_join(email, code_mailed_to(email, since))
  anonymous().send(Server.account.sign_in(email, "a-password"))
}

test "only an address whose whole domain is listed can join, whatever its case" {
  play(() => {
    restart_with(college)
    for email in ["ann@College.Example", "bo@law.college.example"] { join_and_sign_in(email) }

    since = checkpoint()
    strangers = [
      "cy@notcollege.example", "cy@art.college.example", "cy@college.example.test",
      "college.example@else.test", "cy@else.test@college.example", "cy@college.example@else.test",
      "college.example", "cy@",
    ]

    for email in strangers {
      expect send_join(email, none) fails e and e.message == refusal
    }

    for email in ["cy%else.test@college.example", "else.test!cy@college.example"] {
      expect send_join(email, none) fails e and e.code == "bad_email"
    }

    wait(1m)
    expect since.outgoing_calls("MAIL").is_empty()
  })
}

test "the setting can have capitals, spaces and spare commas" {
  play(() => {
    restart_with(" , College.Example , law.college.example,")
    join_and_sign_in("ann@college.example")
    expect send_join("cy@else.test", none) fails e and e.field == "email"
  })
}

test "an invitation can go to any address" {
  play(() => {
    restart_with(college)
    ((officer, _), since) = (invited("olga", :officer), checkpoint())
    email = "cy@notcollege.example"
    officer.send(Server.people.invite("Cy", email, :student))
    anonymous().send(Server.reset.set_password(code_mailed_to(email, since), "a-password"))
    anonymous().send(Server.account.sign_in(email, "a-password"))
  })
}

test "an account from before the setting still works, but a code from then doesn't" {
  play(() => {
    (_, since) = (joined("ann"), checkpoint())
    send_join("bo@example.com", none)
    code = mailed_code("bo", since)
    restart_with(college)
    expect send_join("bo@example.com", code) fails e and e.message == refusal

    anonymous().send(Server.reset.send_link("ann@example.com"))
    anonymous().send(Server.reset.set_password(mailed_code("ann", since), "a-password"))
    expect signed_in("ann").send(Server.account.my_name()) == "ann"
  })
}

const no_plus = "Use your address without a +, since each student can only have one account."

test "an address with a + can't join and gets no code, but can be invited" {
  play(() => {
    restart_with("college.example")
    (email, since) = (each("ann+2@college.example", "ann+@college.example"), checkpoint())
    expect send_join(email, none) fails e and e.message == no_plus and e.field == "email"
    wait(1m)
    expect since.outgoing_calls("MAIL").is_empty()

    signed_in("admin").send(Server.people.invite("Ann", email, :student))
    anonymous().send(Server.reset.set_password(code_mailed_to(email, since), "a-password"))
    anonymous().send(Server.account.sign_in(email, "a-password"))
  })
}

test "an address with a + can join while no domain is listed, and its account then keeps working" {
  play(() => {
    join_and_sign_in("ann+2@college.example")
    restart_with(college)
    anonymous().send(Server.account.sign_in("ann+2@college.example", "a-password"))
  })
}

// ## Through the page

test "a stranger is told which domains can join" with test_tabs {
  play(() => {
    restart_with(college)
    tab = open_tab("/")
    tab.click("Create an account")
    tab.type("Email", "cy@notcollege.example")
    tab.type("Name", "Cy")
    tab.type("Password", "a-password")
    tab.click("Join")
    expect tab.is_visible(refusal) and not tab.is_visible("We've emailed you a code.")
  })
}

test "the Accounts screen warns while anyone may join" with test_tabs {
  play(() => {
    (officer, _) = invited("olga", :officer)
    setting: Str? = each(none, some(""), some(" , "), some(college))
    if setting is some(domains) { restart_with(domains) }
    is_warned = officer.open_tab("/people").has_text(css("main"), "Anyone with an email address")
    expect is_warned == (setting != college)
    if is_warned { join_and_sign_in("cy@else.test") }
  })
}
