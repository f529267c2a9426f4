// Why a plan is never refused.
part of plan

// Neither the steps before the change nor the change itself can be refused.
pub proof fn can_be_followed(style: Style, setting: Setting, plan: Plan) {
  require style.suits(setting) and plan.is_for(style, setting)
  require if plan.correction.fix.roller() is some(roller) { setting.is_long_enough(roller) }
  claim setting.can_exchange(plan.in_the_way + plan.supply.coming_out(), plan.supply.going_in())
  claim setting.can_exchange(plan.coming_out(), plan.going_in())

  spec cleared = setting.without(plan.in_the_way)
  spec first_out = plan.in_the_way + plan.supply.coming_out()
  prove every size: RollerSize {
    setting.left_without(first_out, size) == cleared.left_without(plan.supply.coming_out(), size)
  }

  prove every size: RollerSize {
    setting.left_without(plan.coming_out(), size) >= setting.left_without(first_out, size)
  }

  if plan.supply is :other_curl(reset) | :own_curl(reset) {
    supply.reset_fits(style, cleared, reset)
  }

  prove cleared.can_exchange(plan.supply.coming_out(), plan.supply.going_in())
  prove setting.can_exchange(first_out, plan.supply.going_in())
  prove setting.can_exchange(plan.coming_out(), plan.supply.going_in())
  if plan.last_roller() is some(roller) {
    prove plan.supply.going_in().count(it => it.size == roller.size)
        < setting.left_without(plan.coming_out(), roller.size) by {
      if plan.named is some(named) and named.size == roller.size {
        gives_one_back(setting, first_out, plan.coming_out(), named)
      }

      if plan.supply is :wrong_roller(wrong) {
        gives_one_back(setting, plan.in_the_way, plan.coming_out(), wrong)
      }
    }

    prove every other in plan.supply.going_in() { other.is_clear_of(roller) }
  }
}

proof fn gives_one_back(setting: Setting, few: [Roller], more: [Roller], extra: Roller) {
  require every roller in few { more.has(roller) }
  require setting.rollers.has(extra) and more.has(extra) and not few.has(extra)
  claim setting.left_without(more, extra.size) > setting.left_without(few, extra.size)
}
