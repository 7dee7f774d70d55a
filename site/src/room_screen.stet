// A game's waiting room, which is also the invitation for someone who has no seat yet.
import avatar { Avatar }
import browser
import calls { Seen }
import icons { Icon }
import router
import widgets/dialog
import widgets/toasts
import ../../share/codes
import ../../share/setup { max_players, min_players, removed_notice }
import ../../src/lobby { Guest, Room }
import ./how_to_play { Steps }
import ./layout { Shell }
import ./players { PlayerName, RobotBadge }

view RoomScreen(code: Text) at "/join/{code}" in Shell {
  live room = await Server.lobby.room(codes.tidy(code))
  var removing: Guest? = none

  task go_to_the_game {
    run while @room.is_started

    router.replace("/games/{@room.code}")
  }

  <title>{@room.setup.title}</title>
  <header>
    <hgroup>
      <h1>{@room.setup.title}</h1>
      <p>"{@room.setup.rounds} rounds, with {@room.setup.pace.label} on the clock"</p>
    </hgroup>
  </header>
  <div class="columns">
    <Invitation code={@room.code}/>
    <div class="card stack">
      <h2>"Players " <small class="muted">"{@room.guests.size} of {max_players}"</small></h2>
      <ul class="list guests">
        for guest in @room.guests {
          <GuestRow room={@room} guest={guest} on.ask_to_remove={@removing = guest}/>
        }
      </ul>
      if @room.is_host { <HostButtons room={@room}/> } else { <GuestButtons room={@room}/> }
    </div>
  </div>
  <section><h2>"How to play"</h2><Steps/></section>
  if @removing is some(guest) {
    <ConfirmRemoval code={@room.code} guest={guest} on.close={@removing = none}/>
  }
}

view Invitation(code: Str) {
  fn copy_link() {
    if await Clipboard.write("{window.location.origin}/join/{code}") {
      toasts.show("Link copied. Send it to your friends.", kind: :success)
    } else {
      toasts.show("The link couldn't be copied. Share this page's address instead.", kind: :error)
    }
  }

  <div class="stage invitation">
    <p>"Friends join with this code"</p>
    <p class="code">{code}</p>
    <button on.click={await copy_link()}><Icon name={icons.link}/>"Copy the link"</button>
  </div>
}

view GuestRow(room: Room, guest: Guest, on.ask_to_remove) {
  <li>
    <Avatar name={guest.name}/>
    <div><PlayerName name={guest.name}/></div>
    if guest.is_robot { <RobotBadge/> }
    if guest.is_you { <span class="badge">"You"</span> }
    if guest.is_host {
      <span class="badge primary">"Host"</span>
    } else if room.is_host {
      <button
        class="ghost small"
        aria-label="Remove {guest.name}"
        on.click={
          if guest.is_robot {
            await Server.lobby.remove(room.code, guest.id)
          } else {
            on.ask_to_remove()
          }
        }
      >
        "Remove"
      </button>
    }
  </li>
}

// dialog.confirm's question would go with the guest's row, so they could close it by leaving.
view ConfirmRemoval(code: Str, guest: Guest, on.close) {
  <dialog.AlertDialog class="confirm" aria-label="Remove {guest.name}?" on.close={on.close()}>
    <h2>"Remove {guest.name}?"</h2>
    <p>"They won't be able to sit in this game again. This can't be undone."</p>
    <div class="confirm-buttons">
      <button on.click={on.close()}>"Keep them"</button>
      <button
        class="danger"
        on.click={
          await Server.lobby.remove(code, guest.id)
          await on.close()
        }
      >
        "Remove them"
      </button>
    </div>
  </dialog.AlertDialog>
}

view HostButtons(room: Room) {
  live is_short = room.guests.size < min_players

  fn cancel() {
    question = "Cancel {room.setup.title}?"
    if await dialog.confirm(
      question,
      accept: "Cancel it",
      decline: "Keep it",
      is_destructive: true,
    ) {
      await Server.lobby.cancel(room.code)
      router.replace("/")
    }
  }

  if room.guests.size < max_players {
    <button on.click={await Server.lobby.add_robot(room.code)}>
      <Icon name={icons.bot}/>"Add a robot"
    </button>
  }
  if @is_short {
    <p class="muted">"You need a rival. Invite a friend, or practice with a robot."</p>
  }
  <div class="row">
    // allow(unchecked-edit): the host is watching people arrive, so that shouldn't stop a press.
    <button class="primary" disabled={@is_short} on.click={await Server.lobby.start(Seen.of(room))}>
      "Start the game"
    </button>
    <button class="ghost end" on.click={await cancel()}>"Cancel the game"</button>
  </div>
}

view GuestButtons(room: Room) {
  if room.is_seated {
    <div class="row">
      <p class="muted" role="status">"You're in. The host will start the game."</p>
      <button class="ghost end" on.click={await Server.lobby.leave(room.code)}>"Leave"</button>
    </div>
  } else if room.is_removed {
    <p class="alert" role="status">{removed_notice}</p>
  } else if room.guests.size >= max_players {
    <p class="alert">"All {max_players} seats are taken."</p>
  } else {
    <button class="primary large" on.click={await Server.lobby.sit_down(room.code)}>
      "Take a seat"
    </button>
  }
}
