// The tables, and the constraints that hold whichever route writes to them.
import server/db
import server/db_rules
import server/idempotency_sql

pub type Migrations {}

// At startup the server runs any of these that it hasn't run before. To change a table, add a step
// at the end, and never edit one that has run.
pub Migrations is db.Schema {
  steps = [
    db.app_id("a563285f9f386a86"),
    idempotency_sql.create_table,
    db.step(
      "create_account",
      """
        create table account (
          id bigserial primary key,
          name text not null,
          role text not null check (role in ('student', 'adviser', 'registrar')),
          token_hash bytea unique);
        insert into account (name, role) values ('admin', 'registrar')
        """,
    ),
    db.step(
      "create_term",
      """
        create table term (
          code text primary key,
          starts_on date not null,
          ends_on date not null check (starts_on <= ends_on),
          is_required boolean not null,
          constraint terms_never_overlap
            exclude using gist (daterange(starts_on, ends_on, '[]') with &&))
        """,
    ),
    db.step(
      "create_course",
      """
        create table course (
          code text primary key,
          title text not null,
          is_repeatable boolean not null);
        create table credit_change (
          course text not null references course,
          effective_on date not null,
          credits numeric(5, 2) not null check (credits >= 0),
          primary key (course, effective_on))
        """,
    ),
    db.step(
      "create_equivalence",
      """
        create table equivalence (
          id bigserial primary key,
          course text not null references course,
          counts_as text not null references course check (counts_as <> course),
          taken_from date,
          taken_until date check (taken_from <= taken_until));
        create index equivalence_by_course on equivalence (course);
        create index equivalence_by_counts_as on equivalence (counts_as)
        """,
    ),
    db.step(
      "create_catalog",
      """
        create table catalog (
          year integer primary key,
          starts_on date not null,
          ends_on date not null check (starts_on <= ends_on),
          usable_until date not null check (ends_on <= usable_until),
          constraint catalogs_never_overlap
            exclude using gist (daterange(starts_on, ends_on, '[]') with &&))
        """,
    ),
    db.step(
      "create_requirement",
      """
        create table requirement (
          catalog integer not null references catalog,
          program text not null,
          code text not null,
          position integer not null,
          title text not null,
          courses_needed integer check (courses_needed > 0),
          credits_needed numeric(5, 2) check (credits_needed > 0),
          courses text[],
          max_age_years integer check (max_age_years between 1 and 100),
          check (num_nonnulls(courses_needed, credits_needed) = 1),
          primary key (catalog, program, code));
        create index requirement_by_program on requirement (program, catalog)
        """,
    ),
    db.step(
      "create_student",
      """
        create table student (
          id bigint primary key references account,
          program text not null,
          adviser_id bigint references account);
        create index student_by_adviser on student (adviser_id, id)
        """,
    ),
    db.step(
      "create_enrollment",
      """
        create table enrollment (
          student_id bigint not null references student,
          term text not null references term,
          status text not null check (status in ('enrolled', 'approved_leave')),
          primary key (student_id, term));
        create index enrollment_by_term on enrollment (term)
        """,
    ),
    db.step(
      "create_completion",
      """
        alter table enrollment add unique (student_id, term, status);
        create table completion (
          id bigserial primary key,
          student_id bigint not null,
          term text not null,
          course text not null references course,
          status text not null default 'enrolled' check (status = 'enrolled'),
          unique (student_id, term, course),
          constraint completed_while_enrolled
            foreign key (student_id, term, status) references enrollment (student_id, term, status));
        create index completion_by_course on completion (course, term);
        create index completion_by_term on completion (term)
        """,
    ),
    db_rules.on_update(
      "graded_term_keeps_its_dates",
      "term",
      """
        (new.starts_on = old.starts_on and new.ends_on = old.ends_on)
          or not exists (select 1 from completion where completion.term = new.code)
        """,
      message: "A term's dates can't change once a course has been completed in it.",
    ),
    db.step(
      "create_exception",
      """
        create table exception (
          id bigserial primary key,
          student_id bigint not null references student,
          catalog integer not null,
          program text not null,
          requirement text not null,
          kind text not null check (kind in ('waiver', 'substitution', 'extension')),
          course text references course check ((course is null) = (kind = 'waiver')),
          counts_until date check ((counts_until is not null) = (kind = 'extension')),
          reason text not null,
          approved_by bigint not null references account,
          approved_at timestamptz not null default now(),
          -- It's deferred because saving a program deletes its requirements and adds them again.
          foreign key (catalog, program, requirement) references requirement
            deferrable initially deferred);
        create unique index exception_once
          on exception (student_id, catalog, program, requirement, kind, coalesce(course, ''));
        create index exception_by_requirement on exception (catalog, program, requirement)
        """,
    ),

    // An audit panics on a course that has no credits, so no write may leave one.
    db_rules.always(
      "completed_course_had_credits",
      "completion",
      """
        exists (
          select 1 from credit_change, term
          where credit_change.course = completion.course and term.code = completion.term
            and credit_change.effective_on <= term.starts_on)
        """,
    ),

    // The admin's only token is ADMIN_TOKEN, so that changing it shuts everyone else out.
    db.step(
      "admin_has_no_stored_token",
      """
        update account set token_hash = null where id = 1;
        alter table account
          add constraint admin_has_no_stored_token check (id <> 1 or token_hash is null)
        """,
    ),

    db.step(
      "create_planned_term",
      """
        create table planned_term (
          student_id bigint not null references student,
          term text not null references term on delete cascade,
          courses text[] not null,
          primary key (student_id, term));
        create index planned_term_by_term on planned_term (term)
        """,
    ),

    // A plan never blocks the registrar, so deleting a term mustn't touch any plan's rows, as a
    // foreign key would. Instead a term gets a new `entry` each time it's added, and a planned term
    // only counts while that entry is there. Rows from before these steps all have entry 0.
    db.step(
      "add_term_entry",
      """
        create sequence term_entries;
        alter table term add column entry bigint not null default 0;
        alter table term alter column entry set default nextval('term_entries')
        """,
    ),

    // An older build would save plans under the wrong entry, and show terms that they've lost.
    db.step(
      "plan_a_term_by_its_entry",
      """
        alter table planned_term
          add column term_entry bigint not null default 0,
          drop constraint planned_term_term_fkey;
        drop index planned_term_by_term
        """,
    ).block_rollback(),
  ]
}
