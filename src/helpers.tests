import tasks
import test_tabs { css, open_tab }
import server/scenarios { becomes_true, wait }
import ./main { play }
import ./patios
import ./testing/people { gardener, helper_id, helper_of, join_by_form, joined, new_code }

with scenarios

test "a newcomer follows the gardener's link, joins, and becomes her helper" with test_tabs {
  play(() => {
    (maya, patio) = gardener()
    hers = maya.open_tab("/")
    hers.click("Add a helper")
    expect hers.is_visible("Nobody helps here yet.")
    hers.click("Invite a helper")
    link = hers.value("Send this link to your helper")
    path = "/join/{link.cut_text("/join/").1 else ""}"

    his = open_tab(path, browser: "phone")
    expect his.has_text(css(".alert"), "You've been invited to help.")
    join_by_form(his, "Sam")
    his.click("Help Maya")
    expect his.is_visible("Maya's patio") and his.is_visible("Helper's list")
    expect becomes_true(5s, () => hers.texts(css(".helpers li div")) == ["Sam"])

    expect joined("Mal").open_tab(path).is_visible("This link no longer works")
  })
}

test "a link doesn't work once it has expired, been withdrawn or been replaced" {
  play(() => {
    ((maya, patio), sam) = (gardener(), joined("Sam"))
    code = new_code(maya, patio)
    match each("expired", "withdrawn", "replaced") {
      "expired" => wait(169h)
      "withdrawn" => maya.send(Server.helpers.withdraw_invitation(patio))
      else => _ = new_code(maya, patio)
    }

    expect sam.send(Server.helpers.link_status(patio, code)) == :spent
    expect sam.send(Server.helpers.accept(patio, code)) fails e and e.message.contains("new one")
    expect sam.send(Server.patios.mine()).is_empty()
  })
}

test "the gardener can try her own link without using it up" {
  play(() => {
    (maya, patio) = gardener()
    code = new_code(maya, patio)
    expect maya.send(Server.helpers.link_status(patio, code)) == :already_there
    maya.send(Server.helpers.accept(patio, code))
    expect joined("Sam").send(Server.helpers.link_status(patio, code)) == :open("Maya")
  })
}

test "of three people who use one link at once, just one gets in" {
  play(() => {
    (maya, patio) = gardener()
    (code, people) = (new_code(maya, patio), ["Al", "Bo", "Cy"].map(name => joined(name)))
    replies = tasks.map_index(3, i => people[i].post_call(Server.helpers.accept(patio, code)))
    expect replies.count(reply => reply.status() < 300) == 1
    expect maya.send(Server.helpers.team(patio)).helpers.size == 1
  })
}

test "a helper can't see the invitation, invite anyone or remove another helper" {
  play(() => {
    (maya, patio) = gardener()
    (sam, _, _) = (helper_of(maya, patio), helper_of(maya, patio, "Bo"), new_code(maya, patio))
    expect sam.send(Server.helpers.team(patio)).invitation is none
    expect sam.send(Server.helpers.invite(patio)) fails e and e.kind is :forbidden
    expect sam.send(Server.helpers.withdraw_invitation(patio)) fails e and e.kind is :forbidden
    expect sam.send(Server.helpers.remove(patio, helper_id(maya, patio, "Bo"))) fails e
      and e.kind is :forbidden
  })
}

test "a helper who is removed loses the patio, and can't return by a spare link" with test_tabs {
  play(() => {
    (maya, patio) = gardener()
    (sam, spare) = (helper_of(maya, patio), new_code(maya, patio))
    (hers, his) = (maya.open_tab("/patios/{patio}/settings"), sam.open_tab("/"))
    hers.click("Remove Sam")
    hers.click("Remove")
    expect becomes_true(5s, () => his.is_visible("That isn't a patio that you look after."))
    expect sam.send(Server.helpers.accept(patio, spare)) fails e and e.kind is :not_found
  })
}

test "a helper can't keep a spare link alive by leaving just before she removes them" {
  play(() => {
    (maya, patio) = gardener()
    (sam, spare) = (helper_of(maya, patio), new_code(maya, patio))
    removing = Server.helpers.remove(patio, helper_id(maya, patio, "Sam"))
    sam.send(Server.helpers.leave(patio))
    maya.send(removing)
    expect sam.send(Server.helpers.accept(patio, spare)) fails e and e.kind is :not_found
  })
}

test "a helper can leave, but the gardener can't" with test_tabs {
  play(() => {
    (maya, patio) = gardener()
    his = helper_of(maya, patio).open_tab("/patios/{patio}/settings")
    his.click("Leave this patio")
    his.click("Leave")
    expect his.address() == "/patios" and his.is_visible("Set up your own patio")
    expect maya.send(Server.helpers.team(patio)).helpers.is_empty()
    expect maya.send(Server.helpers.leave(patio)) fails e and e.kind is :forbidden
  })
}

test "someone can tend their own patio and help at another" with test_tabs {
  play(() => {
    (maya, patio) = gardener()
    sam = helper_of(maya, patio)
    _ = sam.send(Server.patios.set_up("UTC", 20))
    tab = sam.open_tab("/")
    expect tab.texts(css(".patio-link strong")) == ["Sam's patio", "Maya's patio"]
    expect tab.texts(css(".patio-link .badge")) == ["You garden here", "You help here"]
  })
}
