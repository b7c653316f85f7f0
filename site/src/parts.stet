// Small pieces that several screens draw.
import icons { Icon }
import locale
import ../../share/money { Money }
import ../../share/repair { Repair }

pub fn dollars(amount: Money) -> Text { locale.money(amount, "USD") }

pub view Price(repair: Repair) {
  if repair.waived_price is some(last_price) { <s class="waived">{dollars(last_price)}</s> " " }
  {dollars(repair.price)}
}

// What to tell the customer about a repair, as it's given in a sentence.
pub fn quoted(words: Str) -> Text {
  if words.is_empty() { "blank" } else { "“{words}”" }
}

pub view AmountField(label: Str, hint: Str = "", ...input) {
  <div>
    <label>
      {label}
      <span class="input">
        <span aria-hidden="true">"$"</span>
        <input aria-label={label} inputmode="decimal" autocomplete="off" .../>
      </span>
      if not hint.is_empty() { <small>{hint}</small> }
    </label>
  </div>
}

// A number that a phone can't dial, such as one with a remark in it, is still shown.
pub view PhoneLink(phone: Str) {
  <a class="phone" href={Href.tel(phone)}><Icon name={icons.phone}/>{phone}</a>
}

// The number on the bicycle's tag.
pub view Tag(number: Int) { <span class="tag">"#{number}"</span> }
