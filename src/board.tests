import test_tabs { open_tab }
import server/scenarios { anonymous }
import ./account { joined }
import ./main { play }

test "a new shop's workshop is empty, and a visitor can't see it" with scenarios, test_tabs {
  play(() => {
    expect joined("max").open_tab("/").is_visible("There are no bicycles in the shop.")
    expect open_tab("/").is_visible("Sign in")
    expect anonymous().send(Server.board.workshop()) fails e and e.kind is :signed_out
  })
}
