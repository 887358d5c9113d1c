// The tables. They hold what people recorded, uploaded and were granted. Reports aren't stored.
import server/db
import server/db_rules

pub type Migrations {}

// At startup the server runs any of these that it hasn't run before. To change a table, add a step
// at the end, and never edit one that has run.
pub Migrations is db.Schema {
  steps = [
    // Another app has another id, so neither starts on the other's database.
    db.app_id("7b3016c206c72df4"),
    db.step(
      "create_engineer",
      """
        create table engineer (
          name text primary key,
          role text not null check (role in ('engineer', 'lead')),
          token_hash bytea unique)
        """,
    ),
    db.step(
      "create_policy",
      """
        create table policy (
          is_only_row boolean primary key default true check (is_only_row),
          rest_threshold_minutes integer not null,
          merge_gap_minutes integer not null,
          lost_weekend_minutes integer not null);
        insert into policy values (true, 360, 15, 60)
        """,
    ),
    db.step(
      "create_routine",
      """
        create table routine (
          engineer text not null references engineer,
          from_day date not null,
          utc_offset text not null,
          bedtime text not null,
          wake_time text not null check (wake_time <> bedtime),
          primary key (engineer, from_day))
        """,
    ),
    db.step(
      "create_rotation",
      """
        create table rotation (name text primary key);
        create table shift (
          rotation text not null references rotation on delete cascade,
          engineer text not null references engineer,
          starts_at timestamptz not null,
          ends_at timestamptz not null check (ends_at > starts_at),
          primary key (rotation, starts_at))
        """,
    ),
    db.step(
      "create_swap",
      """
        create table swap (
          rotation text not null references rotation on delete cascade,
          id text not null,
          position bigint not null,
          engineer text not null references engineer,
          starts_at timestamptz not null,
          ends_at timestamptz not null check (ends_at > starts_at),
          primary key (rotation, id),
          unique (rotation, position))
        """,
    ),
    db.step(
      "create_page",
      """
        create table page (
          rotation text not null references rotation on delete cascade,
          id text not null,
          system text not null,
          starts_at timestamptz not null,
          ends_at timestamptz not null check (ends_at >= starts_at),
          primary key (rotation, id));
        create index page_by_start on page (starts_at)
        """,
    ),
    // An upload replaces all of a rotation's shifts, so one pass over them is the cheapest check.
    db_rules.always(
      "shifts_never_overlap",
      "rotation",
      """
        not exists (
          select from (
            select starts_at, lag(ends_at) over (order by starts_at) as last_end
            from shift where shift.rotation = rotation.name) as turn
          where turn.starts_at < turn.last_end)
        """,
    ),
    // Reports take these for granted, and would go wrong without a sign if a row broke one.
    db.step(
      "check_shift_minutes",
      """
        alter table shift add constraint shift_has_whole_minutes
          check (extract(epoch from starts_at) % 60 = 0 and extract(epoch from ends_at) % 60 = 0)
        """,
    ),
    db.step(
      "check_swap_minutes",
      """
        alter table swap add constraint swap_has_whole_minutes
          check (extract(epoch from starts_at) % 60 = 0 and extract(epoch from ends_at) % 60 = 0)
        """,
    ),
    db.step(
      "check_page_length",
      """
        alter table page add constraint page_is_at_most_31_days
          check (ends_at - starts_at <= interval '31 days')
        """,
    ),
    // A closing has the days from first_day up to end_day, which isn't one of them. They're counted
    // from 1970, since a report may be about the year 0 and a Postgres date can't.
    db.step(
      "create_closing",
      """
        create table closing (
          first_day integer primary key,
          end_day integer not null check (end_day > first_day),
          rest_threshold_minutes integer not null,
          merge_gap_minutes integer not null,
          lost_weekend_minutes integer not null,
          constraint closings_never_overlap exclude using gist (int4range(first_day, end_day) with &&));
        create table recovery_grant (
          position bigint generated always as identity primary key,
          closing integer not null references closing,
          engineer text not null references engineer,
          minutes integer not null check (minutes <> 0));
        create index recovery_grant_by_closing on recovery_grant (closing);
        create index recovery_grant_by_engineer on recovery_grant (engineer)
        """,
    ),
    db.step(
      "create_time_off",
      """
        create table time_off (
          engineer text not null references engineer,
          day date not null,
          minutes integer not null check (minutes between 1 and 1440),
          primary key (engineer, day))
        """,
    ),
    // A later step drops this rule, and `closing_keeps_its_dates` takes its place.
    db_rules.on_update("closing_is_never_changed", "closing", "false"),
    db_rules.on_delete("closing_is_never_deleted", "closing", "false"),
    // A grant is only changed by adding a correction.
    db_rules.on_update("grant_is_never_changed", "recovery_grant", "false"),
    db_rules.on_delete("grant_is_never_deleted", "recovery_grant", "false"),
    // These aren't an `always`, because a correction may leave a balance below zero.
    db_rules.on_insert(
      "new_time_off_is_covered",
      "time_off",
      """
        (select sum(minutes) from time_off where engineer = new.engineer)
          <= (select coalesce(sum(minutes), 0) from recovery_grant where engineer = new.engineer)
        """,
    ),
    db_rules.on_update(
      "raised_time_off_is_covered",
      "time_off",
      """
        (new.engineer = old.engineer and new.minutes <= old.minutes)
          or (select sum(minutes) from time_off where engineer = new.engineer)
            <= (select coalesce(sum(minutes), 0) from recovery_grant where engineer = new.engineer)
        """,
    ),
    // These two let a lead put a closing's policy right.
    db_rules.on_update(
      "closing_keeps_its_dates",
      "closing",
      "new.first_day = old.first_day and new.end_day = old.end_day",
    ),
    db_rules.drop("closing_is_never_changed"),
  ]
}
