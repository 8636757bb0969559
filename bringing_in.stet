// One attempt at a train: dig out its cuts one after another, and set each in front of the last.
// The cuts are planned in coupling's stand-in yard, and each move is made in the real draft too.

part of assembly

// Carries out the opening, and brings in the rest by the main entry, as far as it can.
fn assemble(
  edit draft: Draft,
  layout: Layout,
  train: Train,
  access: Access,
  opening: Opening,
  style: Style,
) fails Refusal {
  proved require identical(layout.yard, draft.start)
    and layout.yard.has_track(access.main.entry.track)
  claim extends(draft, old draft)

  (entry, tries_hard) = (access.main.entry, style.tries_hard)
  if tries_hard and entry == train.to {
    clear_from_behind(edit draft, layout, train, access, opening)
  }

  // There are no more cuts than cars.
  all = train.cars.size
  var cuts = Coupled(draft.yard, train, access, style.keeps_strings)
  is_opened = match opening {
    :nothing => true
    :first_cut => bring_in_from_behind(edit draft, edit cuts, access, :earliest_turn, 1, tries_hard)
    :stranded =>
      bring_in_from_behind(edit draft, edit cuts, access, :latest_stranded, all, tries_hard)
    :ferry_train | :ferry_any_cars => ferry(edit draft, edit cuts, access, opening, all)
  }

  if not is_opened { return }
  room = room_to_make(cuts, train, entry)
  if not take_off(edit draft, edit cuts, entry, room, Rules {}, tries_hard) { return }
  _ = bring_in(edit draft, edit cuts, access, access.main, :earliest_turn, all, tries_hard)
}

// The destination's cars usually leave by the end where the first cut comes in. If none of them is
// in the train, they can as well leave by the other, so this takes them off there if that's
// quicker.
fn clear_from_behind(
  edit draft: Draft,
  layout: Layout,
  train: Train,
  access: Access,
  opening: Opening,
) {
  proved require identical(layout.yard, draft.start)
    and layout.yard.has_track(access.main.entry.track)
  claim extends(draft, old draft)

  destination = draft.yard.tracks[access.main.entry.track]
  if destination.cars.any(car => train.blocks.has(car.id)) { return }
  match opening {
    :nothing => park_from_far_end(edit draft, layout, access.main.entry, train.length)
    :first_cut | :stranded =>
      park_from_far_end(edit draft, layout, access.other.entry, destination.length)
    // A ferry takes them off by the main entry, toward the room that it's going to use.
    :ferry_train | :ferry_any_cars => {}
  }
}

// Empties the destination by its other end, and brings in up to `max_cuts` there. Says whether
// nothing got stuck.
fn bring_in_from_behind(
  edit draft: Draft,
  edit cuts: Coupled,
  access: Access,
  pick: Pick,
  max_cuts: Int,
  tries_hard: Bool,
) -> Bool fails Refusal {
  claim extends(draft, old draft)
  claim if succeeds and result { cuts.is_ready_for(access.main.entry) }

  cuts.switch_to(access.other.entry, draft.yard)
  if not take_all_off(edit draft, edit cuts, access.other.entry, Rules {}, tries_hard)
      or not bring_in(edit draft, edit cuts, access, access.other, pick, max_cuts, tries_hard) {
    return false
  }

  cuts.switch_to(access.main.entry, draft.yard)
  true
}

// Takes up to `max_cuts` stranded cuts over the destination, least buried first, and parks them
// beyond it. Says whether nothing got stuck.
fn ferry(
  edit draft: Draft,
  edit cuts: Coupled,
  access: Access,
  opening: Opening,
  max_cuts: Int,
) -> Bool fails Refusal {
  proved require cuts.is_ready_for(access.main.entry)
  claim extends(draft, old draft)
  claim if succeeds and result { cuts.is_ready_for(access.main.entry) }

  (main, other) = (access.main.entry, access.other.entry)
  if not take_all_off(edit draft, edit cuts, main, Rules {}, tries_hard: true) { return false }
  for _ in 0..max_cuts {
    cuts.switch_to(other, draft.yard)
    goal = next_goal(cuts, access, access.other, :any_stranded) else break
    if not dig_out(edit draft, edit cuts, goal, tries_hard: true) {
      if opening is not :ferry_any_cars { return false }

      // The cars in its way have no room on their own side, so they go over the destination too.
      cuts.switch_to(other, draft.yard, is_through: true)
      var again = next_goal(cuts, access, access.other, :any_stranded) else return false
      again.rules.closed = Set()
      if not dig_out(edit draft, edit cuts, again, tries_hard: true) { return false }
    }

    cuts.switch_to(main, draft.yard)
    rules = Rules { urgency: goal.rules.urgency }
    if not take_all_off(edit draft, edit cuts, main, rules, tries_hard: true) { return false }
  }

  cuts.switch_to(main, draft.yard)
  true
}

// Brings in up to `max_cuts` by one of the destination's ends, and says whether each could come.
fn bring_in(
  edit draft: Draft,
  edit cuts: Coupled,
  access: Access,
  approaches: Approaches,
  pick: Pick,
  max_cuts: Int,
  tries_hard: Bool,
) -> Bool {
  proved require cuts.is_ready_for(approaches.entry)
  claim extends(draft, old draft)

  for _ in 0..max_cuts {
    goal = next_goal(cuts, access, approaches, pick) else break
    if not dig_out(edit draft, edit cuts, goal, tries_hard) { return false }
  }

  true
}

// Brings one cut in, and says whether it could.
fn dig_out(edit draft: Draft, edit cuts: Coupled, goal: Goal, tries_hard: Bool) -> Bool {
  proved require cuts.is_ready_for(goal.to) and goal.is_in(cuts.draft.yard)
  claim extends(draft, old draft) and cuts.is_ready_for(goal.to)

  // The cut's route has to go around the held cars. They're found afresh, since the stand-in has
  // its own ids and connections.
  layout = Layout(cuts.draft.yard, ids_held_by_length(cuts.draft.yard))
  moves = dig_plan(edit cuts.draft, layout, goal, tries_hard) else return false
  cuts.make(moves, edit draft)
}
