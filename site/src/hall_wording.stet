// Puts what goes on in the hall into words.
import ./hall { Refusal, longest_name, most_sitters }
import ./props { most_of_one_prop }

pub fn why_refused(refusal: Refusal) -> Text {
  match refusal {
    :hall_is_full => "The hall already has {most_sitters} sitters. Forget one to make room."
    :no_such_sitter => "That sitter has been forgotten, so nothing was saved for them."
    :has_said_more(name) => "{name} wasn’t forgotten, since they’ve said more in another tab."
    :name_is_blank => "A name needs at least one character."
    :name_is_too_long => "A name can have at most {longest_name} characters."
    :name_is_taken(name) => "Another sitter is already called {name}."
    :not_a_count => "A count is a whole number from 0 to {most_of_one_prop}."
    :count_is_too_high => "That’s too many. A count goes up to {most_of_one_prop}."
  }
}
