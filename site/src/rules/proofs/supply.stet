// Why a curl can be set again on its fewest rollers.
part of supply

// Setting a curl again is never refused, and gives back every roller that the curl didn't need.
pub proof fn reset_fits(style: Style, setting: Setting, reset: Reset) {
  spec curl = reset.curl

  require style.suits(setting) and curl.is_in(style) and reset.is_for(setting)
  require curl.rollers_used(setting.rollers) >= curl.rollers_needed()

  claim setting.can_exchange(reset.coming_out, reset.going_in)
  claim every roller in reset.going_in { roller.size == curl.size }
  claim setting.left_without(reset.coming_out, curl.size) - reset.going_in.size
    >= curl.rollers_used(setting.rollers) - curl.rollers_needed()

  spec fewest = curl.fewest_rollers()
  counting.share_as_many(setting.rollers, fewest)
  prove are_apart(reset.going_in)
  prove reset.going_in.size == fewest.size - fewest.count(it => setting.rollers.has(it))
  prove setting.rollers.count(it => it.size == curl.size and not reset.coming_out.has(it))
    == setting.rollers.count(it => it.size == curl.size)
      - curl.rollers_used(setting.rollers)
      + setting.rollers.count(it => fewest.has(it))
  prove every roller in reset.going_in { roller.size == curl.size }
  prove every size: RollerSize {
    reset.going_in.count(it => it.size == size)
      == if size == curl.size { reset.going_in.size } else { 0 }
  }

  prove every size: RollerSize {
    setting.left_without(reset.coming_out, size) >= setting.left_on_cart(size)
  }
}
