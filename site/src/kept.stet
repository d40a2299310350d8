// The games that the browser keeps, one for each cluster and rival.
//
// Each has a key of its own, so that neither damage to one nor two tabs that save at once can spoil
// another. They don't have slots, since a slot's key is fixed when the page opens.
import calls { CallError }
import json
import storage
import ./saved { Saved }
import ./setup { Setup }
import ./story { Story }

// The page once kept a single game, here. It stands in until its setup has a key of its own.
live sole_game = storage.slot("game", Saved {})

const latest_key = "latest"

fn key_of(chosen: Setup) -> Text { "game/{chosen.seed}/{chosen.rival.name}" }

pub proof fn keys_differ(one: Setup, other: Setup) {
  claim (key_of(one) == key_of(other)) == (one == other)
  claim key_of(one) != latest_key
}

// The setup of the game that changed last.
pub fn latest() -> Setup? {
  text = Storage.get(:local, latest_key) else return @sole_game.value.setup
  json.try_decode<Setup>(text)
}

pub fn has(chosen: Setup) -> Bool {
  Storage.get(:local, key_of(chosen)) is not none or @sole_game.value.setup == chosen
}

// What's stored for this setup, which is far quicker to read than to resume.
pub fn stored(chosen: Setup) -> Saved {
  match Storage.get(:local, key_of(chosen)) {
    some(text) => json.try_decode<Saved>(text) else Saved {}
    none => @sole_game.value
  }
}

// The game that's kept for this setup, or else a fresh one.
pub fn open(chosen: Setup) -> Story { stored(chosen).resume(chosen) }

pub fn keep(chosen: Setup, history: Story) {
  // No other game's key is ever written.
  claim before Storage.set(_, key, _) { key == key_of(chosen) or key == latest_key }

  is_saved = Storage.set(:local, key_of(chosen), json.encode(Saved.from(chosen, history)))
    and Storage.set(:local, latest_key, json.encode(chosen))
  if not is_saved { report_unsaved() }
}

// An action's failure is shown in the page's notice, as a slot's is, and the game goes on.
action report_unsaved() {
  fail CallError { kind: :failed, message: "Your changes couldn't be saved on this device." }
}
