// Terms for the claims of mover.stet and resumer.stet, each about the calls that one move has made
// so far. No code uses them.
import ./activation
import ./journal { Attempt, Journal }
import ./olt { Olt, Place }
import ./slots { OnuId, Slots }

pub spec fn has_every_activation_failed() -> Bool {
  every Olt.activate(_, _, _) returned verdict { verdict is :ok(:failed(_) | :not_started(_)) }
}

// The API's latest word is that the terminal is on no port, and every activation so far has failed.
pub spec fn is_on_no_port(serial: Str) -> Bool {
  (last Olt.locate(asked) returned :found(places) and asked == serial and places.is_empty())
    and has_every_activation_failed()
}

// The ledger has just given the terminal this place, from the latest description of that port.
pub spec fn was_assigned(serial: Str, place: Place) -> Bool {
  last Slots.assign(port, holder, _, _) returned some(id)
    and id == place.id
    and holder == serial
    and port.name == place.port
    and last Olt.read_port returned :found(described)
    and described == port
}

// The ledger has just given this place when it was asked for `wanted` or none. So by its own claim,
// that's the place's identifier.
pub spec fn was_assigned_only(wanted: OnuId?, place: Place) -> Bool {
  last Slots.assign(_, _, preferred, _, or_none) returned some(id)
    and id == place.id
    and preferred == wanted
    and or_none
}

// Nothing has been released since the latest place was assigned.
pub spec fn is_still_held() -> Bool {
  after Slots.release(_, _) returned _ { Slots.assign called }
}

// The terminal can't appear on this port through our doing, and won't have to go back to it.
pub spec fn can_release(port: Str, old_port: Str) -> Bool {
  (every Olt.activate(_, _, place) returned verdict {
    place.port != port or verdict is :ok(:failed(_) | :not_started(_))
  })
    and (port != old_port
      or last Olt.activate returned :ok(:done)
      or (last Slots.assign(described, _, _, _) returned none and described.name == port))
}

// A rerun that reads this record will cancel the operation, and hold the place meanwhile.
spec fn names_activation(logged: Attempt, operation: Str, serial: Str, place: Place) -> Bool {
  logged.move.serial == serial
    and ((operation == logged.activation()
        and logged.new_id == place.id
        and place.port == logged.move.new_port
        and place.profile == logged.move.profile)
      or (operation == logged.rollback()
        and place == Place {
          port: logged.move.old_port,
          id: logged.way_back_id,
          profile: logged.old_profile,
        }))
}

// The log has acknowledged a record of this activation. A later record has it too, since one that
// wasn't acknowledged may still be on the disk.
pub spec fn is_in_log(operation: Str, serial: Str, place: Place) -> Bool {
  (any Journal.start(logged) returned :saved { names_activation(logged, operation, serial, place) })
    and after Journal.start(logged) returned _ {
      names_activation(logged, operation, serial, place)
        or any Journal.start(later) returned :saved {
          names_activation(later, operation, serial, place)
        }
    }
}

pub spec fn was_activated_on(port: Str, profile: Str) -> Bool {
  last Olt.activate(_, _, place) returned :ok(:done)
    and place.port == port
    and place.profile == profile
}

// The terminal has been activated there, or the API lists it there alone and it was left as it is.
pub spec fn ends_on(serial: Str, port: Str, profile: Str) -> Bool {
  was_activated_on(port, profile)
    or (Olt.deactivate never called
      and Olt.activate never called
      and (last Olt.locate(asked) returned :found([place])
        and asked == serial
        and place.port == port
        and place.profile == profile))
}

// Going back was tried, or could have put the terminal on two ports.
pub spec fn did_all_it_could() -> Bool {
  activation.bring_up(side: :old_port) called
    or any Olt.activate(_, _, _) returned verdict {
      verdict is not :ok(:done | :failed(_) | :not_started(_))
    }
}
