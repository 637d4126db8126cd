import test_tabs
import server/scenarios
import ./account { joined, signed_in }
import ./answers { ask_bedtime, give_answer }
import ./main { play }
import ./people { invited }
import ./questions { ask }

with scenarios

test "a student can't join the list until they've answered every question" with test_tabs {
  play(() => {
    ann = joined("ann")
    tab = ann.open_tab("/")
    expect tab.is_visible("The housing office hasn't written any questions yet.")
    expect ann.send(Server.listing.join("")) fails e and e.message.contains("any questions yet")

    give_answer(ann, ask_bedtime(), 0, [0], :a_lot)
    for prompt in ["Music?", "Calls?"] {
      _ = ask(signed_in("admin"), :noise, prompt, ["No", "Yes"])
    }

    tab.reload()
    expect tab.is_visible("1 of 3 answered") and not tab.is_visible("Join the list")
    expect ann.send(Server.listing.join("")) fails e and e.message.contains("every question")
    tab.click("Carry on")
    expect tab.is_visible("Music?")
  })
}

test "a student joins the list, changes their introduction, and leaves" with test_tabs {
  play(() => {
    ann = joined("ann")
    give_answer(ann, ask_bedtime(), 0, [0], :a_lot)
    tab = ann.open_tab("/")
    tab.type("Introduce yourself (optional)", "I row.")
    tab.click("Join the list")
    expect ann.send(Server.listing.join("")) fails e and e.message == "You're already on the list."

    tab.click("Edit introduction")
    expect tab.value("What your matches read") == "I row."
    tab.type("What your matches read", "I sing.")
    tab.click("Save")
    expect ann.send(Server.listing.progress()).standing == :listed("I sing.")

    tab.click("Leave the list")
    tab.click("Leave")
    expect tab.is_visible("Join the list")
    expect ann.send(Server.listing.set_intro(Edit.of("I sing.", "Hi"))) fails e
      and e.message == "You're no longer on the list."
  })
}

test "someone who is disabled, or made an officer, comes off the list" {
  play(() => {
    (admin, (ann, id)) = (signed_in("admin"), invited("ann"))
    give_answer(ann, ask_bedtime(), 0, [0], :a_lot)
    ann.send(Server.listing.join(""))
    if each(true, false) {
      for is_disabled in [true, false] { admin.send(Server.people.set_disabled(id, is_disabled)) }
    } else {
      admin.send(Server.people.set_role(id, :officer))
      admin.send(Server.people.set_role(id, :student))
    }

    expect signed_in("ann").send(Server.listing.progress()).standing is :off_the_list
  })
}
