// The rules that every change has to keep. rules.stet has the test behind each.
part of state

pub State is saved_state.Stored {
  keeps_members = true
  keeps_jobs = true
  staff_role = Role.registrar.rank()  // The lowest rank for an export that takes `Staff`.

  // This runs after every change. When a new release starts, it also tests every saved row.
  fn invariants(before: State, after: State, edit checks: saved_state.Checks) {
    kept_owners = checks.keeps_rule(
      "a proposal's plans and history are its developer's",
      rules.private_rows_are_developers(before, after),
    )
    proved require kept_owners
  }

  // This runs after every change, whichever mutation, job or sign-up made it. If a rule is broken,
  // nothing is saved. Each `proved require` has `stet prove` show that no mutation breaks it. A
  // `guard_rule` is only checked. The subjects follow a name from its proposal to the list.
  fn rules(before: State, after: State, edit tx: saved_state.Tx) {
    // ## People

    kept_names = tx.keeps_rule(
      "only a registrar can set someone else's name",
      rules.names_are_own(before, after, tx),
    )
    proved require kept_names

    // ## Proposals

    kept_proposers = tx.keeps_rule(
      "only a developer proposes, in their own name",
      rules.proposals_are_developers(before, after, tx),
    )
    proved require kept_proposers

    tx.guard_rule(
      "a developer's proposals are limited",
      rules.proposals_are_limited(before, after, tx),
    )

    kept_proposed_names = tx.keeps_rule(
      "an open proposal holds its name",
      rules.new_proposals_are_distinct(before, after),
    )
    proved require kept_proposed_names

    kept_listed_names =
      tx.keeps_rule("no listed name is proposed", rules.new_proposals_are_unlisted(before, after))
    proved require kept_listed_names

    kept_proposals = tx.keeps_rule(
      "a proposal never changes, except to close once",
      rules.proposals_only_close(before, after),
    )
    proved require kept_proposals

    kept_withdrawals = tx.keeps_rule(
      "only its developer withdraws a proposal",
      rules.withdrawals_are_own(before, after, tx),
    )
    proved require kept_withdrawals

    // ## Dispatchers' answers

    kept_dispatchers = tx.keeps_rule(
      "only a dispatcher answers, on another's open proposal",
      rules.answers_are_dispatchers(before, after, tx),
    )
    proved require kept_dispatchers

    kept_answers = tx.keeps_rule(
      "a dispatcher changes only their own answer",
      rules.answers_are_own(before, after, tx),
    )
    proved require kept_answers

    kept_clashes =
      tx.keeps_rule("an answer is to a real clash", rules.answers_are_to_clashes(before, after, tx))
    proved require kept_clashes

    // ## Decisions

    kept_deciders = tx.keeps_rule(
      "only a registrar decides, on another's proposal",
      rules.decisions_are_registrars(before, after, tx),
    )
    proved require kept_deciders

    kept_consents = tx.keeps_rule(
      "no name passes without consent to each clash",
      rules.approvals_have_consent(before, after),
    )
    proved require kept_consents

    kept_objections = tx.keeps_rule(
      "no name passes over an objection",
      rules.approvals_are_unopposed(before, after),
    )
    proved require kept_objections

    kept_listings =
      tx.keeps_rule("an approved name joins the list", rules.approvals_are_listed(before, after))
    proved require kept_listings

    // ## The lists

    kept_lists = tx.keeps_rule(
      "only a registrar keeps the lists",
      rules.lists_are_registrars(before, after, tx),
    )
    proved require kept_lists

    kept_areas = tx.keeps_rule("an area is never removed", rules.areas_stay(before, after))
    proved require kept_areas

    kept_streets =
      tx.keeps_rule("a listed street never changes", rules.streets_are_fixed(before, after))
    proved require kept_streets

    kept_street_names =
      tx.keeps_rule("no duplicate joins a list", rules.new_streets_are_distinct(before, after))
    proved require kept_street_names

    kept_held_names = tx.keeps_rule(
      "no proposed name is recorded",
      rules.recorded_streets_are_unproposed(before, after),
    )
    proved require kept_held_names

    kept_records = tx.keeps_rule(
      "a retired street leaves a lasting record",
      rules.retirements_are_recorded(before, after, tx),
    )
    proved require kept_records

    // This is only checked, since a proof can't tell that a new id has never been used.
    tx.guard_rule(
      "a retired street never returns",
      rules.retired_streets_stay_retired(before, after),
    )

    // ## History

    kept_history =
      tx.keeps_rule("history is never rewritten", rules.history_only_grows(before, after))
    proved require kept_history

    kept_steps = tx.keeps_rule(
      "each answer and decision is in the history",
      rules.steps_are_in_history(before, after),
    )
    proved require kept_steps

    // ## Submissions

    kept_submissions = tx.keeps_rule(
      "only a developer submits, and a submission never changes",
      rules.submissions_are_developers(before, after, tx),
    )
    proved require kept_submissions

    kept_choosers = tx.keeps_rule(
      "a choice is by its submission's developer",
      rules.choices_are_submitters(before, after),
    )
    proved require kept_choosers

    tx.guard_rule(
      "a new choice ranks last, for an unnamed street with room",
      rules.new_choices_join_the_queue(before, after),
    )

    kept_turns = tx.keeps_rule(
      "a planned street gets one name, its best that's open",
      rules.approvals_take_turns(before, after),
    )
    proved require kept_turns

    kept_reserves =
      tx.keeps_rule("a reserve isn't answered", rules.reserves_are_unanswered(before, after))
    proved require kept_reserves

    kept_releases = tx.keeps_rule(
      "an approval frees its reserves, and nothing else does",
      rules.approvals_release_reserves(before, after),
    )
    proved require kept_releases
  }
}
