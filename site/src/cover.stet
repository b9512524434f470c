// Cover hides a player's secrets, for playing in one room, where a rival could glance at the
// screen. It stays on the device until a sign-out, and holds in every game and every tab.
import json { Json }
import storage
import tab

data Cover { is_on: Bool = false }

Cover is Json

live saved = storage.slot("cover", Cover {})

pub live is_on = @saved.value.is_on

pub fn toggle() { @saved.set(Cover { is_on: not @is_on }) }

// A tab that's frozen in the background may miss what the others save.
task catch_up {
  run while tab.visible

  @saved.read_again()
}
