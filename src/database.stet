// The tables, and the rules that the database itself enforces.
import server/db
import server/db_rules
import server/idempotency_sql
import server/jobs_sql

pub type Migrations {}

// At startup the server runs any of these that it hasn't run before. To change a table, add a step
// at the end, and never edit one that has run.
pub Migrations is db.Schema {
  steps = [
    // Another app has another id, so neither starts on the other's database. Only change it if you
    // copy this project to begin a new app.
    db.app_id("823130e955e7caf1"),
    idempotency_sql.create_table,
    jobs_sql.create_calls_table,
    db.step(
      "create_account",
      """
        create table account (
          id bigserial primary key,
          name text not null,
          role text not null check (role in ('viewer', 'clerk', 'admin')),
          units text[] not null,
          token_hash bytea unique);
        insert into account (name, role, units) values ('admin', 'admin', array[]::text[])
        """,
    ),
    db.step(
      "create_inmate",
      """
        create table inmate (
          id bigserial primary key,
          booking_number text not null unique,
          name text not null,
          unit text not null,
          sentence_start date not null,
          sentence_days integer not null,
          release_date date not null);
        create index inmate_by_release on inmate (release_date, id)
        """,
    ),
    db.step(
      "create_credit",
      """
        create table credit (
          id bigserial primary key,
          inmate_id bigint not null references inmate,
          days integer not null,
          reason text not null,
          effective_on date not null,
          entered_by bigint not null references account);
        create index credit_by_inmate on credit (inmate_id, id);
        alter table inmate add column recompute_at timestamptz;
        create index inmate_to_recompute on inmate (recompute_at, id) where recompute_at is not null
        """,
    ),
    db.step(
      "create_hold",
      """
        create table hold (
          id bigserial primary key,
          inmate_id bigint not null references inmate,
          agency text not null,
          reason text not null,
          placed_on date not null,
          placed_by bigint not null references account,
          lifted_on date,
          lifted_by bigint references account,
          check ((lifted_on is null) = (lifted_by is null)));
        create index hold_by_inmate on hold (inmate_id, id)
        """,
    ),
    db.step(
      "add_departures",
      """
        alter table inmate
          add column status text not null default 'in_custody'
            check (status in ('in_custody', 'released', 'transferred')),
          add column left_on date,
          add column left_by bigint references account,
          add constraint left_when_closed check ((status = 'in_custody') = (left_on is null)),
          add constraint nobody_leaves_early check (left_on >= release_date)
        """,
    ),
    db_rules.always(
      "no_release_on_hold",
      "inmate",
      """
        status <> 'released'
          or not exists (select 1 from hold where inmate_id = inmate.id and lifted_on is null)
        """,
    ),
    db.step(
      "create_saved_view",
      """
        create table saved_view (
          id bigserial primary key,
          owner_id bigint not null references account,
          name text not null,
          filter_text text not null,
          sort_text text not null,
          is_shared boolean not null,
          unique (owner_id, name))
        """,
    ),
    db.step(
      "create_victim",
      """
        create table victim (
          id bigserial primary key,
          inmate_id bigint not null references inmate,
          name text not null,
          email text not null,
          registered_on date not null,
          registered_by bigint not null references account,
          withdrawn_on date,
          withdrawn_by bigint references account,
          unique (inmate_id, id));
        create unique index victim_registered_once on victim (inmate_id, lower(email))
          where withdrawn_on is null;
        alter table inmate add column notice_days integer, add column late_after date
        """,
    ),
    db.step(
      "create_notice",
      """
        create table notice (
          id bigserial primary key,
          inmate_id bigint not null references inmate,
          victim_id bigint not null,
          email text not null,
          release_date date not null,
          body text not null,
          logged_at timestamptz not null default now(),
          sent_at timestamptz,
          sent_on date,
          foreign key (inmate_id, victim_id) references victim (inmate_id, id),
          check ((sent_at is null) = (sent_on is null)));
        create unique index notice_by_time on notice (logged_at, victim_id);
        create index notice_by_inmate on notice (inmate_id, id);
        create index notice_by_victim on notice (victim_id, id);
        alter table victim add column mail_failure text, add column retry_at timestamptz;
        alter table inmate
          add column mail_due_at timestamptz,
          add column mail_attempts bigint not null default 0;
        create index inmate_to_mail on inmate (mail_due_at, id) where mail_due_at is not null
        """,
    ),
    db_rules.on_insert(
      "no_notice_on_hold",
      "notice",
      "not exists (select 1 from hold where inmate_id = new.inmate_id and lifted_on is null)",
    ),
    db_rules.on_delete("notice_is_kept", "notice", "false"),
    db_rules.on_update(
      "notice_is_only_confirmed",
      "notice",
      """
        old.sent_at is null
          and (new.inmate_id, new.victim_id, new.email, new.release_date, new.body, new.logged_at)
            = (old.inmate_id, old.victim_id, old.email, old.release_date, old.body, old.logged_at)
        """,
    ),

    // Without this, the release list would first read past everyone who has ever left.
    db.step(
      "index_by_status",
      "create index inmate_by_status on inmate (status, release_date, id)",
    ),

    // The build before these four rules keeps them too, so it's safe to go back to.
    db_rules.always(
      "no_transfer_without_hold",
      "inmate",
      """
        status <> 'transferred'
          or exists (select 1 from hold where inmate_id = inmate.id and lifted_on is null)
        """,
    ).ignorable(),

    // nobody_leaves_early trusts the stored release date. This goes by the sentence and the
    // credits.
    db_rules.always(
      "sentence_is_served",
      "inmate",
      """
        left_on is null or left_on - sentence_start >= sentence_days - (
          select least(greatest(coalesce(sum(days), 0), 0), inmate.sentence_days) from credit
          where inmate_id = inmate.id and effective_on <= inmate.left_on)
        """,
    ).ignorable(),
    db_rules.on_update(
      "closed_case_is_final",
      "inmate",
      """
        old.status = 'in_custody'
          or (new.booking_number, new.name, new.unit, new.sentence_start, new.sentence_days,
              new.release_date, new.notice_days, new.late_after, new.status, new.left_on, new.left_by)
            is not distinct from
            (old.booking_number, old.name, old.unit, old.sentence_start, old.sentence_days,
              old.release_date, old.notice_days, old.late_after, old.status, old.left_on, old.left_by)
        """,
    ).ignorable(),

    // Staff are shown the stored `late_after`. This works it out again from the log, so a write
    // that leaves it stale isn't saved. A closed case keeps its flag, even if the victim then
    // withdraws.
    db_rules.always(
      "told_in_time_or_flagged",
      "inmate",
      """
        case
          when exists (select 1 from hold where inmate_id = inmate.id and lifted_on is null)
            then late_after is null
          when exists (
            select 1 from victim
            where victim.inmate_id = inmate.id and victim.withdrawn_on is null and (
              select latest.release_date = inmate.release_date
                and inmate.release_date - latest.sent_on >= inmate.notice_days
              from notice latest where latest.inmate_id = inmate.id and latest.victim_id = victim.id
              order by latest.id desc limit 1) is not true)
            then release_date - late_after = notice_days
          else late_after is null or status <> 'in_custody'
        end
        """,
    ).ignorable(),

    // Two booking numbers are the same if their keys are. A key has a to z for A to Z, whatever the
    // database's locale, and none of Unicode's White_Space characters.
    //
    // Twins that were stored earlier rule out a unique index, and a step of db_rules would have all
    // writes to inmates take turns. The trigger holds in a race because writers are serializable.
    db.step(
      "refuse_twin_booking_numbers",
      """
        create function booking_key(number text) returns text language sql immutable
          return translate(
            number,
            'ABCDEFGHIJKLMNOPQRSTUVWXYZ '
              || U&'\\0009\\000A\\000B\\000C\\000D\\0085\\00A0\\1680\\2028\\2029\\202F\\205F\\3000'
              || U&'\\2000\\2001\\2002\\2003\\2004\\2005\\2006\\2007\\2008\\2009\\200A',
            'abcdefghijklmnopqrstuvwxyz');
        create index inmate_by_booking_key on inmate (booking_key(booking_number));
        create function refuse_twin() returns trigger language plpgsql as $$
          begin
            if new.booking_number is distinct from old.booking_number and exists (
              select 1 from inmate
              where booking_key(booking_number) = booking_key(new.booking_number) and id <> new.id)
            then
              raise unique_violation using constraint = 'no_new_twin';
            end if;
            return new;
          end $$;
        create trigger no_new_twin before insert or update of booking_number on inmate
          for each row execute function refuse_twin()
        """,
    ),

    // An older build can't read a victim who has no email, so it mustn't start.
    db.step(
      "add_phones_and_addresses",
      """
        alter table victim
          alter column email drop not null,
          add column phone text,
          add column address text,
          add constraint victim_can_be_reached check (num_nonnulls(email, phone, address) > 0)
        """,
    ).block_rollback(),

    // The log also holds the contacts that clerks record. One that didn't reach its victim is a
    // try, which has `tried_on` in place of `sent_on`, and isn't a notice.
    db.step(
      "add_contacts",
      """
        alter table notice
          alter column email drop not null,
          add column method text not null default 'email'
            check (method in ('email', 'phone', 'post', 'in_person')),
          add column recorded_by bigint references account,
          add column tried_on date,
          add constraint mail_or_contact check (case method
            when 'email' then email is not null and recorded_by is null and tried_on is null
            else email is null and recorded_by is not null and num_nonnulls(sent_on, tried_on) = 1
          end)
        """,
    ),

    // The flag went by each victim's last notice, and now goes by the earliest that still counts.
    // That can only clear one.
    db_rules.drop("told_in_time_or_flagged"),
    db.step(
      "flag_by_earliest_notice",
      """
        update inmate set late_after = null
        where status = 'in_custody' and late_after is not null and not exists (
          select 1 from victim
          where victim.inmate_id = inmate.id and victim.withdrawn_on is null and (
            select max(notice.id) filter (where notice.sent_on <= inmate.late_after)
              > coalesce(max(notice.id) filter (where notice.release_date <> inmate.release_date), 0)
            from notice where notice.victim_id = victim.id) is not true)
        """,
    ),

    // A victim was told in time if a timely notice comes after the last that named another date.
    // This finds both in one pass, since Postgres would repeat a nested search for every notice.
    //
    // Tie every table in a rule to the inmate's id, even where the victim's implies it. Otherwise
    // writes to all cases take turns, and under load some fail.
    db_rules.always(
      "knew_in_time_or_flagged",
      "inmate",
      """
        case
          when exists (select 1 from hold where inmate_id = inmate.id and lifted_on is null)
            then late_after is null
          when exists (
            select 1 from victim
            where victim.inmate_id = inmate.id and victim.withdrawn_on is null and (
              select max(notice.id) filter (where inmate.release_date - notice.sent_on >= inmate.notice_days)
                > coalesce(max(notice.id) filter (where notice.release_date <> inmate.release_date), 0)
              from notice
              where notice.inmate_id = inmate.id and notice.victim_id = victim.id
                and notice.tried_on is null) is not true)
            then release_date - late_after = notice_days
          else late_after is null or status <> 'in_custody'
        end
        """,
    ),

    // A victim is owed a notice from `owed_from` on, or not at all if that's null. For one who has
    // had a notice it's a day that has come, and here that's the day they registered.
    //
    // It has no index. With one, each mail would write to every index on victims, and so conflict
    // with the mails about other people.
    db.step(
      "add_owed_from",
      """
        alter table victim add column owed_from date;
        update victim set owed_from = least(
          inmate.release_date - inmate.notice_days - 7,
          (select victim.registered_on from notice where notice.victim_id = victim.id limit 1))
        from inmate
        where inmate.id = victim.inmate_id and victim.withdrawn_on is null
          and not exists (select 1 from hold where inmate_id = inmate.id and lifted_on is null)
          and (
            select max(notice.id) filter (where notice.sent_on is not null)
              > coalesce(max(notice.id) filter (where notice.release_date <> inmate.release_date), 0)
            from notice where notice.victim_id = victim.id) is not true
        """,
    ),

    // The due list goes by the stored `owed_from`, so this works it out again, as for the flag. A
    // rule can't read the clock, so where a notice is owed at once it only sets a bound.
    db_rules.always(
      "owed_notice_is_listed",
      "victim",
      """
        exists (
          select 1 from inmate
          where inmate.id = victim.inmate_id and case
            when victim.withdrawn_on is not null
              or exists (select 1 from hold where inmate_id = victim.inmate_id and lifted_on is null)
              or (
                select max(notice.id) filter (where notice.sent_on is not null)
                  > coalesce(max(notice.id) filter (where notice.release_date <> inmate.release_date), 0)
                from notice
                where notice.inmate_id = victim.inmate_id and notice.victim_id = victim.id
                  and notice.tried_on is null)
              then victim.owed_from is null
            when inmate.status <> 'in_custody' then victim.owed_from <= inmate.left_on
            when exists (
              select 1 from notice
              where inmate_id = victim.inmate_id and victim_id = victim.id and tried_on is null)
              then inmate.release_date - victim.owed_from >= inmate.notice_days + 7
            else inmate.release_date - victim.owed_from = inmate.notice_days + 7
          end)
        """,
    ),

    // A victim's `email_version` counts the changes to their email, and a mail's is the one that it
    // went to. The address alone wouldn't show that it was changed and changed back.
    db.step(
      "add_email_versions",
      """
        alter table victim add column email_version bigint not null default 0;
        alter table notice add column email_version bigint not null default 0
        """,
    ),

    // A mail is logged before the relay can accept it, so this stops one to a replaced email.
    db_rules.on_insert(
      "mail_is_to_current_email",
      "notice",
      """
        new.email is null or exists (
          select 1 from victim
          where victim.inmate_id = new.inmate_id and victim.id = new.victim_id
            and victim.email = new.email)
        """,
    ).ignorable(),
  ]
}
