import test_tabs
import server/scenarios
import ./account { joined, signed_in }
import ./main { play }

with scenarios

test "a new server has no questions, and only an officer can list them" with test_tabs {
  play(() => {
    expect signed_in("admin").open_tab("/questions").is_visible("No questions yet")
    expect joined("ann").send(Server.questions.list()) fails e and e.kind is :forbidden
  })
}
