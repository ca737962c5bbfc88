// What the worker remembers across restarts: the trusted profile, the earlier ones, and how to undo
// a trial.
import cores
import io
import json { Json }
import ./desktop
import ./history { Earlier }
import ./placed { PlacedProfile }
import ./plan { Changes, Settings }
import ./profile { Key, Profile }

pub type State {
  // This is a copy, so editing or deleting the profile's file can't spoil the way back.
  pub readonly trusted: Profile? = none,
  // The folder that its trial ran in. A state from before this was recorded has none.
  pub readonly folder: Text? = none,
  // The desktop's own values for the settings that the trusted profile overrides.
  pub readonly originals: Settings = Map(),
  // The settings of a trial, from before it touches them until it's trusted or they're restored.
  pub readonly undo: Changes = Map(),
  pub readonly earlier: List<Earlier> = [],
}
  // Only `trust` and `revert` change what's trusted, or the earlier profiles.
  claim every method except [trust, revert] { has_same_profiles(self, old self) }

pub spec fn has_same_profiles(one: State, other: State) -> Bool {
  identical(one.trusted, other.trusted)
    and one.folder == other.folder
    and identical(one.earlier, other.earlier)
}

State is Json { is_saved = true }

pub fn State.new() -> State { State {} }

// Returns an empty state on the first run. A damaged file fails, so that no save can erase it.
pub fn load(file: Path) -> State {
  saved = io.read(file) catch io.Error { reason: :missing, .. } { return State.new() }
  json.decode_saved<State>(saved)
}

pub fn State.save(self, file: Path) {
  claim if succeeds { io.save_private returned _ }

  // A plain call would ignore the caller's time limit on a stalled disk, and stop the relay too.
  text = json.pretty(json.encode(self))
  cores.without_blocking(() => io.save_private(file, text))
}

pub fn State.begin_trial(edit self, changes: Changes) {
  require @undo.is_empty()
  claim identical(@undo, changes)

  @undo = changes
}

// Restores one of a trial's settings. Its old value is remembered until that has worked.
pub fn State.restore(edit self, key: Key) {
  require @undo.has(key)
  claim before desktop.restore(restored, change) {
    restored == key and (old @undo).get(key) == change
  }

  claim if succeeds { desktop.restore returned _ } else { identical(@undo, old @undo) }
  claim every other: Key { other == key or @undo.get(other) == (old @undo).get(other) }
  claim if succeeds {
    not @undo.has(key) and desktop.was_read(key, (old @undo)[key].from)
  }

  claim desktop.restore(key, (old @undo)[key]) called

  desktop.restore(key, @undo[key])
  _ = @undo.swap_remove(key)
}

// Moves a setting behind the others that are still to be restored.
pub fn State.postpone(edit self, key: Key) {
  require @undo.has(key)
  claim every other: Key { @undo.get(other) == (old @undo).get(other) }

  change = @undo[key]
  @undo.retain((other, _) => other != key)
  @undo[key] = change
}

// Ends the trial by keeping its profile and settings. The profile that it replaces is kept too,
// with `default_folder` if none was saved for it.
pub fn State.trust(edit self, candidate: PlacedProfile, default_folder: Str) {
  claim identical(@trusted, some(candidate.profile)) and @folder == candidate.folder

  // The only profile that joins the earlier ones is the one that was trusted, just as it was.
  claim if old @trusted is some(replaced) {
    spec folder = old @folder else default_folder
    if replaced == candidate.profile and folder == candidate.folder {
      identical(@earlier, old @earlier)
    } else {
      @earlier.size > 0
        and identical(@earlier[0].profile, replaced)
        and @earlier[0].folder == folder
        and (every each in @earlier[1..] { history.holds(old @earlier, each) })
        and every each in old @earlier {
          each.profile.name == replaced.name or history.holds(@earlier, each)
        }
    }
  } else {
    identical(@earlier, old @earlier)
  }

  var originals = Settings()
  for key, change in @undo {
    if not candidate.profile.settings.has(key) { continue }
    originals[key] = if @originals.has(key) { @originals[key] } else { change.from }
  }

  var earlier = copy @earlier
  folder = @folder else default_folder
  if @trusted is some(replaced) and (replaced != candidate.profile or folder != candidate.folder) {
    var before = Settings()
    for key, change in @undo { before[key] = change.from }

    history.keep(edit earlier, Earlier { profile: replaced, folder, originals: @originals, before })
  }

  self = State { trusted: candidate.profile, folder: candidate.folder, originals, earlier }
}

// Ends the trial of an earlier profile by trusting it again, and forgets the newer ones.
pub fn State.revert(edit self, at: Int) {
  require 0 <= at < @earlier.size
  claim identical(@trusted, some((old @earlier)[at].profile))
  claim @folder == (old @earlier)[at].folder and identical(@originals, (old @earlier)[at].originals)
  claim identical(@earlier[..], (old @earlier)[at + 1..]) and @undo.is_empty()

  Earlier { profile, folder, originals, .. } = @earlier.remove(at)
  @earlier.remove_range(0, at)
  @trusted = profile
  @folder = folder
  @originals = originals
  @undo.clear()
}
