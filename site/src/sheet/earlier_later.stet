// A pair of buttons, such as "Earlier try" and "Later try". They go by -1 and by 1.
import ../draw/handwriting { Hand }

pub view EarlierLater(noun: Str, has_earlier: Bool, has_later: Bool, on.go: Int, ...div) {
  <div class="earlier-later" ...>
    if has_earlier {
      <button class="pencilled" on.click={on.go(-1)}><Hand text="Earlier {noun}"/></button>
    }
    if has_later {
      <button class="pencilled later" on.click={on.go(1)}><Hand text="Later {noun}"/></button>
    }
  </div>
}
