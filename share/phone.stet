// A phone number, kept as it was typed.

pub type PhoneNumber = Text where is_phone_number(it), "Enter a phone number, such as 01712 345678."

pub fn is_phone_number(text: Str) -> Bool {
  text.size <= 24
    and text.bytes.all(byte => byte is '0'..='9' | '+' | '-' | ' ')
    and 7 <= text.bytes.count(byte => byte.is_digit()) <= 15
}

// The number as a phone dials it.
pub fn dialed(number: Str) -> Text { number.replace(" ", "").replace("-", "") }

expect is_phone_number("01712 345678") and is_phone_number("+880 1712-345678")
expect not is_phone_number(each("", "0171", "ask 01712345678", "0171234567801712"))
expect dialed("+880 1712-345678") == "+8801712345678"
