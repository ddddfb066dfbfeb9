// The database's history, oldest step first. database_rules.stet has the rules that are in force.
//
// `ignorable` only says that the build just before a step kept its rule. It doesn't mean that such
// a build works on today's database. README.md says which ones don't, under "Upgrading".
import server/db
import server/db_rules
import server/idempotency_sql
import server/jobs_sql
import ./database_rules as rules

pub type Migrations {}

// At startup the server runs any of these that it hasn't run before. To change a table, add a step
// at the end, and never edit one that has run.
pub Migrations is db.Schema {
  steps = [
    // Another app has another id, so neither starts on the other's database. Only change it if you
    // copy this project to begin a new app.
    db.app_id("823130e955e7caf1"),
    idempotency_sql.create_table,
    jobs_sql.create_calls_table,
    db.step(
      "create_account",
      """
        create table account (
          id bigserial primary key,
          name text not null,
          role text not null check (role in ('viewer', 'clerk', 'admin')),
          units text[] not null,
          token_hash bytea unique);
        insert into account (name, role, units) values ('admin', 'admin', array[]::text[])
        """,
    ),
    db.step(
      "create_inmate",
      """
        create table inmate (
          id bigserial primary key,
          booking_number text not null unique,
          name text not null,
          unit text not null,
          sentence_start date not null,
          sentence_days integer not null,
          release_date date not null);
        create index inmate_by_release on inmate (release_date, id)
        """,
    ),
    db.step(
      "create_credit",
      """
        create table credit (
          id bigserial primary key,
          inmate_id bigint not null references inmate,
          days integer not null,
          reason text not null,
          effective_on date not null,
          entered_by bigint not null references account);
        create index credit_by_inmate on credit (inmate_id, id);
        alter table inmate add column recompute_at timestamptz;
        create index inmate_to_recompute on inmate (recompute_at, id) where recompute_at is not null
        """,
    ),
    db.step(
      "create_hold",
      """
        create table hold (
          id bigserial primary key,
          inmate_id bigint not null references inmate,
          agency text not null,
          reason text not null,
          placed_on date not null,
          placed_by bigint not null references account,
          lifted_on date,
          lifted_by bigint references account,
          check ((lifted_on is null) = (lifted_by is null)));
        create index hold_by_inmate on hold (inmate_id, id)
        """,
    ),
    db.step(
      "add_departures",
      """
        alter table inmate
          add column status text not null default 'in_custody'
            check (status in ('in_custody', 'released', 'transferred')),
          add column left_on date,
          add column left_by bigint references account,
          add constraint left_when_closed check ((status = 'in_custody') = (left_on is null)),
          add constraint nobody_leaves_early check (left_on >= release_date)
        """,
    ),
    rules.no_release_on_hold,
    db.step(
      "create_saved_view",
      """
        create table saved_view (
          id bigserial primary key,
          owner_id bigint not null references account,
          name text not null,
          filter_text text not null,
          sort_text text not null,
          is_shared boolean not null,
          unique (owner_id, name))
        """,
    ),
    db.step(
      "create_victim",
      """
        create table victim (
          id bigserial primary key,
          inmate_id bigint not null references inmate,
          name text not null,
          email text not null,
          registered_on date not null,
          registered_by bigint not null references account,
          withdrawn_on date,
          withdrawn_by bigint references account,
          unique (inmate_id, id));
        create unique index victim_registered_once on victim (inmate_id, lower(email))
          where withdrawn_on is null;
        alter table inmate add column notice_days integer, add column late_after date
        """,
    ),
    db.step(
      "create_notice",
      """
        create table notice (
          id bigserial primary key,
          inmate_id bigint not null references inmate,
          victim_id bigint not null,
          email text not null,
          release_date date not null,
          body text not null,
          logged_at timestamptz not null default now(),
          sent_at timestamptz,
          sent_on date,
          foreign key (inmate_id, victim_id) references victim (inmate_id, id),
          check ((sent_at is null) = (sent_on is null)));
        create unique index notice_by_time on notice (logged_at, victim_id);
        create index notice_by_inmate on notice (inmate_id, id);
        create index notice_by_victim on notice (victim_id, id);
        alter table victim add column mail_failure text, add column retry_at timestamptz;
        alter table inmate
          add column mail_due_at timestamptz,
          add column mail_attempts bigint not null default 0;
        create index inmate_to_mail on inmate (mail_due_at, id) where mail_due_at is not null
        """,
    ),
    rules.no_notice_on_hold,
    rules.notice_is_kept,
    rules.notice_is_only_confirmed,

    // Without this, the release list would first read past everyone who has ever left.
    db.step(
      "index_by_status",
      "create index inmate_by_status on inmate (status, release_date, id)",
    ),

    rules.no_transfer_without_hold,
    rules.sentence_is_served,
    rules.closed_case_is_final,

    // No longer in force. It's dropped below, and knew_in_time_or_flagged takes its place.
    db_rules.always(
      "told_in_time_or_flagged",
      "inmate",
      """
        case
          when exists (select 1 from hold where inmate_id = inmate.id and lifted_on is null)
            then late_after is null
          when exists (
            select 1 from victim
            where victim.inmate_id = inmate.id and victim.withdrawn_on is null and (
              select latest.release_date = inmate.release_date
                and inmate.release_date - latest.sent_on >= inmate.notice_days
              from notice latest where latest.inmate_id = inmate.id and latest.victim_id = victim.id
              order by latest.id desc limit 1) is not true)
            then release_date - late_after = notice_days
          else late_after is null or status <> 'in_custody'
        end
        """,
    ).ignorable(),

    rules.refuse_twin_booking_numbers,

    // An older build can't read a victim who has no email, so it mustn't start.
    db.step(
      "add_phones_and_addresses",
      """
        alter table victim
          alter column email drop not null,
          add column phone text,
          add column address text,
          add constraint victim_can_be_reached check (num_nonnulls(email, phone, address) > 0)
        """,
    ).block_rollback(),

    // The log also holds the contacts that clerks record. One that didn't reach its victim is a
    // try, which has `tried_on` in place of `sent_on`, and isn't a notice.
    db.step(
      "add_contacts",
      """
        alter table notice
          alter column email drop not null,
          add column method text not null default 'email'
            check (method in ('email', 'phone', 'post', 'in_person')),
          add column recorded_by bigint references account,
          add column tried_on date,
          add constraint mail_or_contact check (case method
            when 'email' then email is not null and recorded_by is null and tried_on is null
            else email is null and recorded_by is not null and num_nonnulls(sent_on, tried_on) = 1
          end)
        """,
    ),

    // The flag went by each victim's last notice, and now goes by the earliest that still counts.
    // That can only clear one.
    db_rules.drop("told_in_time_or_flagged"),
    db.step(
      "flag_by_earliest_notice",
      """
        update inmate set late_after = null
        where status = 'in_custody' and late_after is not null and not exists (
          select 1 from victim
          where victim.inmate_id = inmate.id and victim.withdrawn_on is null and (
            select max(notice.id) filter (where notice.sent_on <= inmate.late_after)
              > coalesce(max(notice.id) filter (where notice.release_date <> inmate.release_date), 0)
            from notice where notice.victim_id = victim.id) is not true)
        """,
    ),

    rules.knew_in_time_or_flagged,

    // A victim is owed a notice from `owed_from` on, or not at all if that's null. For one who has
    // had a notice it's a day that has come, and here that's the day they registered. The 7 is
    // `head_start_days`, from timing.stet.
    //
    // It has no index. With one, each mail would write to every index on victims, and so conflict
    // with the mails about other people.
    db.step(
      "add_owed_from",
      """
        alter table victim add column owed_from date;
        update victim set owed_from = least(
          inmate.release_date - inmate.notice_days - 7,
          (select victim.registered_on from notice where notice.victim_id = victim.id limit 1))
        from inmate
        where inmate.id = victim.inmate_id and victim.withdrawn_on is null
          and not exists (select 1 from hold where inmate_id = inmate.id and lifted_on is null)
          and (
            select max(notice.id) filter (where notice.sent_on is not null)
              > coalesce(max(notice.id) filter (where notice.release_date <> inmate.release_date), 0)
            from notice where notice.victim_id = victim.id) is not true
        """,
    ),

    rules.owed_notice_is_listed,

    // A victim's `email_version` counts the changes to their email, and a mail's is the one that it
    // went to. The address alone wouldn't show that it was changed and changed back.
    db.step(
      "add_email_versions",
      """
        alter table victim add column email_version bigint not null default 0;
        alter table notice add column email_version bigint not null default 0
        """,
    ),

    rules.mail_is_to_current_email,
  ]
}
