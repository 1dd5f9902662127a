// The household's records, which are saved in the browser, and all that follows from them.
import storage
import ./rules/example { example }
import ./rules/questions
import ./rules/statement { Statement }

live saved = storage.slot("household", example())

pub live household = @saved.value
pub live account = @household.account
pub live review = questions.review(@household.readings.all, @household.bills.all)
pub live statement = Statement.of(@household.bills, @review.timeline, @household.rates)
