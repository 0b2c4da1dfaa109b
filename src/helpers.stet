// Inviting a helper to a patio, and parting with one.
import calls
import server/backend { Now, Tx, User }
import server/private_rows { Private }
import ./access
import ./account
import ./as_saved
import ./state { Helper, Invitation, State }

const invitation_lifetime = 168h

pub data Person { key id: Text, name: Text }
pub data Link { code: Text, expires: Moment }

// Only the gardener is sent the invitation.
pub data Team { helpers: List<Person>, invitation: Link? }

export query team(user: User, db: State, now: Now, patio_id: Text) -> Team {
  claim if succeeds and user.id != patio_id { result.invitation is none }

  viewer = access.viewer(db, user, patio_id)
  Team {
    helpers: viewer.helper_ids(db).map(id => Person { id, name: account.name_of(db, id) }),
    invitation: viewer.open_invitation(db, now)
      .map(it => Link { code: it.code, expires: it.expires }),
  }
}

// A new invitation takes the place of any earlier one.
export mutation invite(user: User, edit db: State, edit tx: Tx, patio_id: Text) {
  claim if succeeds {
    as_saved.invitation(db, patio_id)?.expires == old tx.now + 168h
  }

  _ = access.gardener(db, user, patio_id)
  invitation = Invitation { code: tx.new_id(), expires: tx.now + invitation_lifetime }
  db.invitations.put(patio_id, Private(patio_id, invitation))
}

export mutation withdraw_invitation(user: User, edit db: State, patio_id: Text) {
  claim if succeeds { not db.invitations.has(patio_id) }

  _ = access.gardener(db, user, patio_id)
  db.invitations.remove(patio_id)
}

// What a link means to the person who has opened it. `open` has the gardener's name.
pub type LinkStatus = open(gardener: Text) | already_there | spent

export query link_status(
  user: User,
  db: State,
  now: Now,
  patio_id: Text,
  code: Text,
) -> LinkStatus {
  // Without a link that works, a stranger isn't even told that the patio exists.
  spec is_stranger = user.id != patio_id and not db.helpers.has((patio_id, user.id))
  claim if is_stranger and not as_saved.link_works(db, patio_id, code, now) {
    succeeds and result is :spent
  }

  if db.looks_after(user.id, patio_id) { return :already_there }
  if not access.is_invited(db, patio_id, code, now) { return :spent }
  :open(account.name_of(db, patio_id))
}

export mutation accept(edit db: State, edit tx: Tx, patio_id: Text, code: Text) {
  // A newcomer gets in just when they have the code of an invitation that hasn't expired.
  claim if not (old db).looks_after(old tx.user_id, patio_id) {
    succeeds == as_saved.link_works(old db, patio_id, code, old tx.now)
  }

  claim if succeeds {
    tx.user_id == patio_id or db.helpers.has((patio_id, tx.user_id))
  }

  // Someone who is already there leaves the link for the person that it's meant for.
  if db.looks_after(tx.user_id, patio_id) { return }
  if not access.is_invited(db, patio_id, code, tx.now) {
    fail calls.not_found("That link has been used or has expired. Ask the gardener for a new one.")
  }

  db.invitations.remove(patio_id)
  db.helpers.insert((patio_id, tx.user_id), Helper { since: tx.now })
}

// Any open invitation goes too, since the helper may have been sent it.
export mutation remove(user: User, edit db: State, patio_id: Text, helper_id: Text) {
  // Whenever she's told that it's done, they're out, and no link is left to let them back in.
  claim if succeeds {
    not db.helpers.has((patio_id, helper_id)) and not db.invitations.has(patio_id)
  }

  _ = access.gardener(db, user, patio_id)
  db.helpers.remove((patio_id, helper_id))
  db.invitations.remove(patio_id)
}

export mutation leave(user: User, edit db: State, patio_id: Text) {
  claim if succeeds { not db.helpers.has((patio_id, user.id)) }

  if access.viewer(db, user, patio_id).is_gardener {
    fail calls.forbidden("You can't leave your own patio.")
  }

  db.helpers.remove((patio_id, user.id))
}
