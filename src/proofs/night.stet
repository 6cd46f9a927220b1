// Why the accounts add up to the whole night.
part of night

// A proposal only has a share of a frame that served its science, and no share is negative.
proof fn pays_only_with_science(charged: charges.Charges, id: Text) {
  require every frame in charged.frames {
    frame.is_paid_only_by_those_served(charged.observations)
      and frame.is_in_proportion(charged.observations)
  }

  claim own_science(charged.observations, id) >= 0 and own_shares(charged.frames, id) >= 0
  claim own_science(charged.observations, id) > 0 or own_shares(charged.frames, id) == 0
}

// Each exposure's science is in exactly one account.
proof fn science_is_all_in_accounts(accounts: [Account], observations: [Observation]) {
  require accounts.all_distinct(account => account.id)
  require every seen in observations {
    any account in accounts { account.id == seen.proposal }
  }

  claim accounts.sum(account => own_science(observations, account.id))
    == observations.sum(seen => seen.science)

  sum_by_rows_or_columns(
    accounts,
    observations,
    (account, seen) => if seen.proposal == account.id { seen.science } else { 0 },
    account => own_science(observations, account.id),
    seen => seen.science,
  )
}

// Each share of one frame is in exactly one account.
proof fn frame_is_all_in_accounts(accounts: [Account], shares: Map<Text, Int>) {
  require accounts.all_distinct(account => account.id)
  require every id, _ in shares {
    any account in accounts { account.id == id }
  }

  claim accounts.sum(account => shares.get(account.id) else 0) == maps.sum(shares, share => share)

  entries = shares.entry_list()

  sum_by_rows_or_columns(
    accounts,
    entries,
    (account, entry) => if entry.key == account.id { entry.value } else { 0 },
    account => shares.get(account.id) else 0,
    entry => entry.value,
  )
}

// So the accounts hold all of the calibration time that the observatory doesn't pay for.
proof fn shares_are_all_in_accounts(accounts: [Account], charged: charges.Charges) {
  require accounts.all_distinct(account => account.id)
  require every seen in charged.observations {
    any account in accounts { account.id == seen.proposal }
  }

  require every frame in charged.frames {
    frame.adds_up() and frame.is_paid_only_by_those_served(charged.observations)
  }

  claim accounts.sum(account => own_shares(charged.frames, account.id))
    == charged.frames.sum(frame => frame.exposure.span.seconds() - frame.observatory)

  prove every frame in charged.frames {
    frame.exposure.span.seconds() - frame.observatory
      == accounts.sum(account => frame.shares.get(account.id) else 0)
  } by {
    frame_is_all_in_accounts(accounts, frame.shares)
  }

  sum_by_rows_or_columns(
    accounts,
    charged.frames,
    (account, frame) => frame.shares.get(account.id) else 0,
    account => own_shares(charged.frames, account.id),
    frame => frame.exposure.span.seconds() - frame.observatory,
  )
}

// Each exposure is either an observation or a frame.
proof fn exposures_are_all_classified(exposures: [Exposure], charged: charges.Charges) {
  require charged.observations.map(seen => seen.exposure)
    == exposures.filter(exposure => exposure.purpose is :science(_))
  require charged.frames.map(frame => frame.exposure)
    == exposures.filter(exposure => exposure.purpose is :calibration(_))
  claim exposures.sum(exposure => exposure.span.seconds())
    == charged.observations.sum(seen => seen.exposure.span.seconds())
      + charged.frames.sum(frame => frame.exposure.span.seconds())

  prove charged.observations.map(seen => seen.exposure).sum(exposure => exposure.span.seconds())
    == charged.observations.sum(seen => seen.exposure.span.seconds())
  prove charged.frames.map(frame => frame.exposure).sum(exposure => exposure.span.seconds())
    == charged.frames.sum(frame => frame.exposure.span.seconds())
}

// Puts those together.
proof fn night_adds_up(accounts: [Account], charged: charges.Charges, exposures: [Exposure]) {
  require accounts.all_distinct(account => account.id)
  require every seen in charged.observations {
    any account in accounts { account.id == seen.proposal }
  }

  require every frame in charged.frames {
    frame.adds_up() and frame.is_paid_only_by_those_served(charged.observations)
  }

  require every seen in charged.observations {
    seen.science + seen.lost == seen.exposure.span.seconds()
  }

  require charged.observations.map(seen => seen.exposure)
    == exposures.filter(exposure => exposure.purpose is :science(_))
  require charged.frames.map(frame => frame.exposure)
    == exposures.filter(exposure => exposure.purpose is :calibration(_))
  require every account in accounts {
    account.science == own_science(charged.observations, account.id)
      and account.calibration == own_shares(charged.frames, account.id)
  }

  claim accounts.sum(account => account.science + account.calibration)
      + charged.frames.sum(frame => frame.observatory)
      + charged.observations.sum(seen => seen.lost)
    == exposures.sum(exposure => exposure.span.seconds())

  science_is_all_in_accounts(accounts, charged.observations)
  shares_are_all_in_accounts(accounts, charged)
  exposures_are_all_classified(exposures, charged)
  prove accounts.sum(account => account.science + account.calibration)
    == accounts.sum(account => own_science(charged.observations, account.id))
      + accounts.sum(account => own_shares(charged.frames, account.id))
}
