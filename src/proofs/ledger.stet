part of ledger

proof fn load_is_one_usage(charge: Charge, operator: Int) {
  require charge.lists_operators_once()

  claim if charge.usages.find_where(usage => usage.operator == operator) is some(at) {
    charge.load_of(operator)
      == Load { boardings: charge.usages[at].boardings, meters: charge.usages[at].meters }
  } else {
    charge.load_of(operator).boardings == 0
  }
}
