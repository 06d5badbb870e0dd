// The name of everything that a run writes, within its folder.

pub const pages_folder = "pages"
pub const review_folder = "review"
pub const filing_folder = "filing"

pub const blackouts = "blackouts.csv"
pub const sheet = "review.html"
pub const index = "{filing_folder}/index.csv"

pub fn page(number: Int) -> Text { "{pages_folder}/{stem(number)}.pbm" }
pub fn picture(number: Int) -> Text { "{review_folder}/{stem(number)}.png" }
pub fn part(number: Int) -> Text { "{filing_folder}/{stem(number)}.pdf" }

fn stem(number: Int) -> Text { number.zero_pad(4) }
