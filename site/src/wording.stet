// How the screens word things.

pub fn dollars(amount: Int) -> Text { "${amount.with_commas()}" }
