// Checks a layout once, so that the decoder and the encoder can rely on it.

import ./channels { Channel, Condition, Slot }
import ./framing { BadFraming, Framing }
import ./mode_index { ModeIndex }
import ./overlap { Overlap, find_overlap, header_fields_are_separate, is_unambiguous }
import ./schedule { Turn, is_schedule, list_turns }
import ./shapes {
  is_channel_problem, is_layout_problem, is_slot_problem, is_well_formed, is_well_formed_channel,
  is_well_formed_slot, well_formed_parts_are_sent,
}
import ./value_sets { ValueSet }

// Why a layout was refused. A number is the index of the slot, unless the case says otherwise.
pub type BadLayout =
  | bad_framing(BadFraming)
  // The channel at this index has an impossible width, or is a mode with no values or with one that
  // doesn't fit.
  | bad_channel(Size)
  // The channel at this index is a mode, so it needs exactly one slot, which has no conditions.
  | bad_mode(Size)
  | unknown_channel(Size)
  // The period doesn't divide the cycle.
  | bad_period(Size)
  // A piece is empty, is outside the frame or the period, or is on the check word.
  | bad_piece(Size)
  // The pieces don't add up to the channel's width.
  | wrong_width(Size)
  // A condition doesn't name a mode and some of its values, or names the same mode as another.
  | bad_condition(Size)
  // One bit would have two meanings at once.
  | overlap(Overlap)

// A layout that has been checked. It never changes, so threads can share it.
pub type Layout {
  pub readonly framing: Framing,
  pub readonly channels: List<Channel>,
  pub readonly slots: List<Slot>,
  pub readonly turns: List<Turn>,
  pub readonly mode_index: ModeIndex,
  // For each channel that's a mode, the index of its slot.
  mode_slots: List<Int?>,
  // For each channel that's a mode, its values.
  mode_values: List<ValueSet>,
}
  claim is_well_formed(@framing, @channels, @slots)
  claim is_unambiguous(@framing, @slots) and @framing.has_separate_fields()
  claim is_schedule(@framing, @slots, @turns)
  claim @mode_index.is_of(@slots, @turns)
  claim are_mode_values_of(@channels, @mode_values)
  claim @mode_slots.size == @channels.size and every mode, found in @mode_slots {
    if @channels[mode].kind is :mode(_) {
      found == @slots.find_where(slot => slot.channel == mode)
    } else {
      found is none
    }
  }

spec fn are_mode_values_of(channels: [Channel], mode_values: [ValueSet]) -> Bool {
  opaque
  mode_values.size == channels.size and every index, values in mode_values {
    if channels[index].kind is :mode(listed) { values.is_of(listed) }
  }
}

// Checks a layout, and keeps its own copy.
export fn Layout.new(framing: Framing, channels: [Channel], slots: [Slot]) -> Layout
    fails BadLayout {
  claim never panics

  // A layout that's well formed is only ever refused for an overlap, and every refusal is true.
  claim if is_well_formed(framing, channels, slots) { succeeds or fails :overlap(_) }
  claim if fails problem { is_layout_problem(framing, channels, slots, problem) }
  claim if succeeds {
    result.framing == framing and result.channels == channels and result.slots == slots
  }

  if framing.problem() is some(problem) { fail :bad_framing(problem) }
  for index, channel in channels { check_channel(index, channel, slots) }
  mode_values = list_mode_values(channels)
  for index, slot in slots { check_slot(index, slot, framing, channels, mode_values) }
  proof well_formed_parts_are_sent(framing, channels, slots)
  if find_overlap(framing, slots) is some(found) { fail :overlap(found) }
  proof header_fields_are_separate(framing, slots)

  mode_slots = List.filled_by(channels.size, index => {
    if channels[index].kind is not :mode(_) { return none }
    slots.find_where(slot => slot.channel == index)
  })

  turns = list_turns(framing, slots)
  mode_index = ModeIndex.new(framing, slots, turns)
  Layout { framing, channels, slots, turns, mode_index, mode_slots, mode_values }
}

pub spec fn Layout.is_mode(self, channel: u32) -> Bool {
  @channels.get(channel) is some(found) and found.kind is :mode(_)
}

pub fn Layout.slot_of_mode(self, mode: u32) -> read Slot {
  proved require @is_mode(mode)

  claim never panics
  claim @slots.first_where(slot => slot.channel == mode) == result

  @slots[@mode_slots[mode] else panic("only a mode can be named in a condition")]
}

pub fn Layout.is_unlisted_mode(self, channel: u32, value: Int) -> Bool {
  proved require channel < @channels.size

  claim never panics
  claim result == (@channels[channel].kind is :mode(listed) and not listed.has(value))

  @channels[channel].kind is :mode(_) and not @mode_values[channel].has(value)
}

fn list_mode_values(channels: [Channel]) -> List<ValueSet> {
  claim never panics
  claim are_mode_values_of(channels, result)

  channels.map(channel => ValueSet.new(if channel.kind is :mode(values) { values[..] } else { [] }))
}

fn check_channel(index: Size, channel: Channel, slots: [Slot]) fails BadLayout {
  claim succeeds == is_well_formed_channel(index, channel, slots)
  claim if fails problem { is_channel_problem(index, channel, slots, problem) }

  if not channel.is_valid() { fail :bad_channel(index) }
  if channel.kind is not :mode(_) { return }

  // Two slots could disagree about the mode, and one with a condition could depend on itself.
  [slot] = slots.filter(each => each.channel == index)[..] else fail :bad_mode(index)
  if not slot.conditions.is_empty() { fail :bad_mode(index) }
}

fn check_slot(
  index: Size,
  slot: Slot,
  framing: Framing,
  channels: [Channel],
  mode_values: [ValueSet],
) fails BadLayout {
  proved require are_mode_values_of(channels, mode_values)

  claim succeeds == is_well_formed_slot(slot, framing, channels)
  claim if fails problem { is_slot_problem(index, slot, framing, channels, problem) }

  channel = channels.get(slot.channel) else fail :unknown_channel(index)
  if slot.period == 0 or framing.frames_per_cycle % slot.period != 0 { fail :bad_period(index) }

  for piece in slot.pieces {
    if piece.frame >= slot.period or not framing.has_room_for(piece.field) {
      fail :bad_piece(index)
    }
  }

  if slot.pieces.sum(piece => Int(piece.field.width)) != channel.width { fail :wrong_width(index) }

  for condition in slot.conditions {
    is_repeated = slot.conditions.count(other => other.mode == condition.mode) > 1
    if is_repeated or not can_hold(condition, channels, mode_values) { fail :bad_condition(index) }
  }
}

fn can_hold(condition: Condition, channels: [Channel], mode_values: [ValueSet]) -> Bool {
  proved require are_mode_values_of(channels, mode_values)

  channel = channels.get(condition.mode) else return false
  channel.kind is :mode(_)
    and not condition.values.is_empty()
    and condition.values.all(value => mode_values[condition.mode].has(value))
}
