// The terms that claims use for a layout whose parts make sense. None of this is built.

import ./channels { Channel, Condition, Slot }
import ./framing { Framing }

// This is all that a layout has to meet, apart from giving no bit two meanings.
pub spec fn is_well_formed(framing: Framing, channels: [Channel], slots: [Slot]) -> Bool {
  framing.is_well_formed()
    and (every index, channel in channels { is_well_formed_channel(index, channel, slots) })
    and every slot in slots { is_well_formed_slot(slot, framing, channels) }
}

pub spec fn is_well_formed_channel(index: Int, channel: Channel, slots: [Slot]) -> Bool {
  match channel.kind {
    :signed => 1 <= channel.width <= 64
    :unsigned => 1 <= channel.width <= 63
    :mode(values) => 1 <= channel.width <= 63
      and not values.is_empty()
      and (every value in values { channel.can_carry(value) })
      and slots.count(slot => slot.channel == index) == 1
      and every slot in slots { slot.channel != index or slot.conditions.is_empty() }
  }
}

pub spec fn is_well_formed_slot(slot: Slot, framing: Framing, channels: [Channel]) -> Bool {
  channel = channels.get(slot.channel) else return false
  slot.period > 0
    and framing.frames_per_cycle % slot.period == 0
    and (every piece in slot.pieces {
      piece.frame < slot.period and piece.field.fits_in(framing.frame_size)
    })
    and slot.pieces.sum(piece => Int(piece.field.width)) == channel.width
    and every condition in slot.conditions {
      slot.conditions.count(other => other.mode == condition.mode) <= 1
        and names_known_values(condition, channels)
    }
}

spec fn names_known_values(condition: Condition, channels: [Channel]) -> Bool {
  channel = channels.get(condition.mode) else return false
  :mode(known) = channel.kind else return false
  not condition.values.is_empty() and every value in condition.values { known.has(value) }
}
