// The terms that claims use for a layout whose parts make sense. None of this is built.

import ./channels { Channel, Condition, Slot }
import ./framing { Framing }
import ./layouts { BadLayout }
import ./overlap { are_all_sent }

// This is all that a layout has to meet, apart from giving no bit two meanings.
pub spec fn is_well_formed(framing: Framing, channels: [Channel], slots: [Slot]) -> Bool {
  framing.is_well_formed()
    and (every index, channel in channels { is_well_formed_channel(index, channel, slots) })
    and every slot in slots { is_well_formed_slot(slot, framing, channels) }
}

pub spec fn is_well_formed_channel(index: Int, channel: Channel, slots: [Slot]) -> Bool {
  has_possible_values(channel) and if channel.kind is :mode(_) { is_sent_plainly(index, slots) }
}

spec fn has_possible_values(channel: Channel) -> Bool {
  match channel.kind {
    :signed => 1 <= channel.width <= 64
    :unsigned => 1 <= channel.width <= 63
    :mode(values) => 1 <= channel.width <= 63
      and not values.is_empty()
      and every value in values { channel.can_carry(value) }
  }
}

// The channel has one slot, which has no conditions.
spec fn is_sent_plainly(channel: Int, slots: [Slot]) -> Bool {
  slots.count(slot => slot.channel == channel) == 1
    and every slot in slots { slot.channel != channel or slot.conditions.is_empty() }
}

pub spec fn is_well_formed_slot(slot: Slot, framing: Framing, channels: [Channel]) -> Bool {
  channel = channels.get(slot.channel) else return false
  has_good_period(slot, framing)
    and has_good_pieces(slot, framing)
    and has_width(slot, channel.width)
    and has_good_conditions(slot, channels)
}

spec fn has_good_period(slot: Slot, framing: Framing) -> Bool {
  slot.period > 0 and framing.frames_per_cycle % slot.period == 0
}

spec fn has_good_pieces(slot: Slot, framing: Framing) -> Bool {
  every piece in slot.pieces {
    piece.frame < slot.period and framing.has_room_for(piece.field)
  }
}

spec fn has_width(slot: Slot, width: Int) -> Bool {
  slot.pieces.sum(piece => Int(piece.field.width)) == width
}

spec fn has_good_conditions(slot: Slot, channels: [Channel]) -> Bool {
  every condition in slot.conditions {
    slot.conditions.count(other => other.mode == condition.mode) <= 1
      and names_known_values(condition, channels)
  }
}

spec fn names_known_values(condition: Condition, channels: [Channel]) -> Bool {
  channel = channels.get(condition.mode) else return false
  :mode(known) = channel.kind else return false
  not condition.values.is_empty() and every value in condition.values { known.has(value) }
}

// The layout really has this problem, in the part that it names.
pub spec fn is_layout_problem(
  framing: Framing,
  channels: [Channel],
  slots: [Slot],
  problem: BadLayout,
) -> Bool {
  match problem {
    :bad_framing(inner) => framing.has_problem(inner)
    :bad_channel(index) | :bad_mode(index) =>
      channels.get(index) is some(channel) and is_channel_problem(index, channel, slots, problem)
    :unknown_channel(index)
      | :bad_period(index)
      | :bad_piece(index)
      | :wrong_width(index)
      | :bad_condition(index) =>
        slots.get(index) is some(slot) and is_slot_problem(index, slot, framing, channels, problem)
    :overlap(found) => found.is_real(framing, slots)
  }
}

pub spec fn is_channel_problem(
  index: Int,
  channel: Channel,
  slots: [Slot],
  problem: BadLayout,
) -> Bool {
  match problem {
    :bad_channel(named) => named == index and not has_possible_values(channel)
    :bad_mode(named) =>
      named == index and channel.kind is :mode(_) and not is_sent_plainly(index, slots)
    else => false
  }
}

pub spec fn is_slot_problem(
  index: Int,
  slot: Slot,
  framing: Framing,
  channels: [Channel],
  problem: BadLayout,
) -> Bool {
  match problem {
    :unknown_channel(named) => named == index and slot.channel >= channels.size
    :bad_period(named) => named == index and not has_good_period(slot, framing)
    :bad_piece(named) => named == index and not has_good_pieces(slot, framing)
    :wrong_width(named) => named == index
      and channels.get(slot.channel) is some(channel)
      and not has_width(slot, channel.width)
    :bad_condition(named) => named == index and not has_good_conditions(slot, channels)
    else => false
  }
}

pub proof fn well_formed_parts_are_sent(framing: Framing, channels: [Channel], slots: [Slot]) {
  require is_well_formed(framing, channels, slots)

  claim are_all_sent(framing, slots)
}
