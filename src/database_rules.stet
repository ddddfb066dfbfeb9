// The rules that the database enforces today, at every commit. They repeat the code in order to
// check it, so they share nothing with it.
//
// Each is a step of database.stet that has run, so never edit one. To replace it, move it there as
// history, and add steps that drop it and add the new one. Tie every table in a rule to the
// inmate's id, even where the victim's implies it. Otherwise writes to all cases take turns, and
// under load some fail.
//
// Besides keys and lists of allowed values, these constraints are in force too. They're written in
// database.stet, in the steps that are named here.
// - create_hold: a lifted hold says both when and by whom.
// - add_departures: `left_on` is set just when someone has left (left_when_closed), and isn't
//   before their stored release date (nobody_leaves_early).
// - create_saved_view: an account's views have different names.
// - create_victim: a person's current victims have different emails (victim_registered_once).
// - create_notice: `sent_at` and `sent_on` are set together, and a victim's entries have different
//   times (notice_by_time).
// - add_phones_and_addresses: a victim has an email, a phone or an address (victim_can_be_reached).
// - add_contacts: an entry in the log is either a mail or a clerk's contact (mail_or_contact).
import server/db
import server/db_rules

// ## Holds

pub const no_release_on_hold = db_rules.always(
  "no_release_on_hold",
  "inmate",
  """
    status <> 'released'
      or not exists (select 1 from hold where inmate_id = inmate.id and lifted_on is null)
    """,
)

pub const no_transfer_without_hold = db_rules.always(
  "no_transfer_without_hold",
  "inmate",
  """
    status <> 'transferred'
      or exists (select 1 from hold where inmate_id = inmate.id and lifted_on is null)
    """,
).ignorable()

// This covers a contact too, even one that didn't reach its victim.
pub const no_notice_on_hold = db_rules.on_insert(
  "no_notice_on_hold",
  "notice",
  "not exists (select 1 from hold where inmate_id = new.inmate_id and lifted_on is null)",
)

// ## Sentences and departures

// nobody_leaves_early trusts the stored release date. This goes by the sentence and the credits.
pub const sentence_is_served = db_rules.always(
  "sentence_is_served",
  "inmate",
  """
    left_on is null or left_on - sentence_start >= sentence_days - (
      select least(greatest(coalesce(sum(days), 0), 0), inmate.sentence_days) from credit
      where inmate_id = inmate.id and effective_on <= inmate.left_on)
    """,
).ignorable()

pub const closed_case_is_final = db_rules.on_update(
  "closed_case_is_final",
  "inmate",
  """
    old.status = 'in_custody'
      or (new.booking_number, new.name, new.unit, new.sentence_start, new.sentence_days,
          new.release_date, new.notice_days, new.late_after, new.status, new.left_on, new.left_by)
        is not distinct from
        (old.booking_number, old.name, old.unit, old.sentence_start, old.sentence_days,
          old.release_date, old.notice_days, old.late_after, old.status, old.left_on, old.left_by)
    """,
).ignorable()

// ## Booking numbers

// Two booking numbers are the same if their keys are. A key has a to z for A to Z, whatever the
// database's locale, and none of Unicode's White_Space characters.
//
// Twins that were stored earlier rule out a unique index, and a step of db_rules would have all
// writes to inmates take turns. The trigger holds in a race because writers are serializable.
pub const refuse_twin_booking_numbers = db.step(
  "refuse_twin_booking_numbers",
  """
    create function booking_key(number text) returns text language sql immutable
      return translate(
        number,
        'ABCDEFGHIJKLMNOPQRSTUVWXYZ '
          || U&'\\0009\\000A\\000B\\000C\\000D\\0085\\00A0\\1680\\2028\\2029\\202F\\205F\\3000'
          || U&'\\2000\\2001\\2002\\2003\\2004\\2005\\2006\\2007\\2008\\2009\\200A',
        'abcdefghijklmnopqrstuvwxyz');
    create index inmate_by_booking_key on inmate (booking_key(booking_number));
    create function refuse_twin() returns trigger language plpgsql as $$
      begin
        if new.booking_number is distinct from old.booking_number and exists (
          select 1 from inmate
          where booking_key(booking_number) = booking_key(new.booking_number) and id <> new.id)
        then
          raise unique_violation using constraint = 'no_new_twin';
        end if;
        return new;
      end $$;
    create trigger no_new_twin before insert or update of booking_number on inmate
      for each row execute function refuse_twin()
    """,
)

// ## The log

pub const notice_is_kept = db_rules.on_delete("notice_is_kept", "notice", "false")

pub const notice_is_only_confirmed = db_rules.on_update(
  "notice_is_only_confirmed",
  "notice",
  """
    old.sent_at is null
      and (new.inmate_id, new.victim_id, new.email, new.release_date, new.body, new.logged_at)
        = (old.inmate_id, old.victim_id, old.email, old.release_date, old.body, old.logged_at)
    """,
)

// A mail is logged before the relay can accept it, so this stops one to a replaced email.
pub const mail_is_to_current_email = db_rules.on_insert(
  "mail_is_to_current_email",
  "notice",
  """
    new.email is null or exists (
      select 1 from victim
      where victim.inmate_id = new.inmate_id and victim.id = new.victim_id
        and victim.email = new.email)
    """,
).ignorable()

// ## The late flag and the due list

// Staff are shown the stored `late_after`. This works it out again from the log, so a write that
// leaves it stale isn't saved. A closed case keeps its flag, even if the victim then withdraws.
//
// A victim was told in time if a timely notice comes after the last that named another date. This
// finds both in one pass, since Postgres would repeat a nested search for every notice.
pub const knew_in_time_or_flagged = db_rules.always(
  "knew_in_time_or_flagged",
  "inmate",
  """
    case
      when exists (select 1 from hold where inmate_id = inmate.id and lifted_on is null)
        then late_after is null
      when exists (
        select 1 from victim
        where victim.inmate_id = inmate.id and victim.withdrawn_on is null and (
          select max(notice.id) filter (where inmate.release_date - notice.sent_on >= inmate.notice_days)
            > coalesce(max(notice.id) filter (where notice.release_date <> inmate.release_date), 0)
          from notice
          where notice.inmate_id = inmate.id and notice.victim_id = victim.id
            and notice.tried_on is null) is not true)
        then release_date - late_after = notice_days
      else late_after is null or status <> 'in_custody'
    end
    """,
)

// The due list goes by the stored `owed_from`, so this works it out again, as for the flag. A rule
// can't read the clock, so where a notice is owed at once it only sets a bound.
//
// Each 7 is `head_start_days`, from timing.stet. Changing that means replacing this rule.
pub const owed_notice_is_listed = db_rules.always(
  "owed_notice_is_listed",
  "victim",
  """
    exists (
      select 1 from inmate
      where inmate.id = victim.inmate_id and case
        when victim.withdrawn_on is not null
          or exists (select 1 from hold where inmate_id = victim.inmate_id and lifted_on is null)
          or (
            select max(notice.id) filter (where notice.sent_on is not null)
              > coalesce(max(notice.id) filter (where notice.release_date <> inmate.release_date), 0)
            from notice
            where notice.inmate_id = victim.inmate_id and notice.victim_id = victim.id
              and notice.tried_on is null)
          then victim.owed_from is null
        when inmate.status <> 'in_custody' then victim.owed_from <= inmate.left_on
        when exists (
          select 1 from notice
          where inmate_id = victim.inmate_id and victim_id = victim.id and tried_on is null)
          then inmate.release_date - victim.owed_from >= inmate.notice_days + 7
        else inmate.release_date - victim.owed_from = inmate.notice_days + 7
      end)
    """,
)
