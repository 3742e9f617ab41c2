// A phone number, kept as it was typed.

pub type PhoneNumber = Text where is_phone_number(it), "Enter a phone number, such as 01712 345678."

pub fn is_phone_number(text: Str) -> Bool {
  text.size <= 24
    and text.bytes.all(byte => byte is '0'..='9' | '+' | '-' | ' ')
    and 7 <= text.bytes.count(byte => byte.is_digit()) <= 15
}

// Href.tel refuses a number with a stray +, which can be saved. That still opens the phone's
// dialer, where the officer can correct it.
pub fn dial_link(number: Str) -> Href {
  Href.tel(number) else "tel:{number.replace(" ", "").replace("-", "")}"
}

expect is_phone_number("01712 345678") and is_phone_number("+880 1712-345678")
expect not is_phone_number(each("", "0171", "ask 01712345678", "0171234567801712"))
expect dial_link("+880 1712-345678") == "tel:+8801712345678"
expect dial_link("880+1712 345678") == "tel:880%2B1712345678"
