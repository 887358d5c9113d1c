// Uploads one of the model's random worlds to the server.
import ../../model { World }
import ../../model_reports { model_date, model_time }
import ./replies { is_refused }
import ./requests {
  add_engineer, admin, as_offset, on_clock, page, post_pages, post_swaps, put_routine, put_shifts,
  shift, swap,
}
import ./tables { is_accepted }

fn at_minute(minute: Int) -> Text { "{model_time(minute)}" }

pub fn dates(first: Int, last: Int) -> Text { "?from={model_date(first)}&to={model_date(last)}" }

// One of over 14 hours is refused, but still counts if it's stored. So that's written directly.
fn upload_routine(routine: model.Routine) {
  (name, from) = (model.names[routine.engineer], model_date(routine.from))
  offset = as_offset(routine.offset)
  (bedtime, wake_time) = (on_clock(routine.bedtime), on_clock(routine.wake_time))
  reply = put_routine(admin(), name, offset, from, bedtime, wake_time)
  if (routine.wake_time - routine.bedtime).floor_mod(1440) <= 14 * 60 {
    expect reply.status() == 200
  } else {
    expect is_refused(reply, "wake_time")
    expect is_accepted(
      "insert into routine values ({name}, {from}::text::date, {offset}, {bedtime}, {wake_time})"
    )
  }
}

pub fn upload_world(world: World) {
  expect admin().patch("/policy", model_reports.policy_json(world)).status() == 200

  for name in model.names { _ = add_engineer(name) }
  for routine in world.routines { upload_routine(routine) }

  for rotation, name in model.rotations {
    shifts = world.shifts
      .filter(turn => turn.rotation == rotation)
      .map(turn => shift(model.names[turn.engineer], at_minute(turn.start), at_minute(turn.end)))
    expect put_shifts(shifts, name).status() == 204

    var swaps = List<Text>()
    for turn in world.swaps {
      if turn.rotation != rotation { continue }
      id = "{99 - swaps.size}"
      swaps.push(swap(id, model.names[turn.engineer], at_minute(turn.start), at_minute(turn.end)))
    }

    expect post_swaps(swaps, name).status() == 204

    var pages = List<Text>()
    for i, each in world.pages {
      if each.rotation != rotation { continue }
      pages.push(
        page(
          model_reports.page_id(i),
          model.systems[each.system],
          "{model_time(0) + 1s * each.start_second}",
          "{model_time(0) + 1s * each.end_second}",
        )
      )
    }

    expect post_pages(pages.reversed(), name).status() == 204
  }
}

// Di has no routine, so Di gets only swaps, or hardly any date could be closed.
pub fn world_to_close(seed: Int) -> World {
  var world = model.random_world(seed)
  for edit turn in world.shifts { turn.engineer = turn.engineer % 3 }
  world
}
