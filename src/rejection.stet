// Why a request was refused. The client gets the case's name, and then the explanation.
pub table Rejection | explanation: Str {
  unknown           | "there's no such command"
  sign_in           | "begin with LOGIN clerk TOKEN or LOGIN supervisor TOKEN"
  bad_token         | "nobody in that role has that token"
  throttled         | "there have been too many wrong tokens, so try later"
  forbidden         | "only a supervisor may do that"
  usage             | "the command has the wrong number of words"
  bad_name          | "a name is 1 to 32 letters, digits, dots, dashes, underscores or slashes"
  bad_date          | "a date is written as 2027-01-31, and is from 2000 to 2199"
  bad_rate          | "a rate is from 0 to 100000, with at most four places"
  bad_pieces        | "a number of pieces is from 1 to 10000"
  bad_hours         | "hours are written as 7:30, and have to fit in their day or week"
  bad_period        | "a period is a number from 1 to 20000"
  bad_weeks         | "a period is 1 to 6 weeks long"
  bad_minimum       | "a minimum is from 0 to 1000000, with at most two places"
  bad_premium       | "a premium is a whole percentage from 0 to 300"
  bad_amount        | "an amount is from 0 to 1000000, with at most two places"
  no_calendar       | "a supervisor has to send CALENDAR first"
  bad_version       | "a version is the number that DISPUTES or OPERATION gave"
  bad_award         | "an award is written as TICKET=PIECES, and names its ticket only once"
  no_settings       | "a supervisor has to send SETTINGS for that period first"
  no_load           | "that has to come after BEGIN"
  not_a_row         | "only rows can come between BEGIN and COMMIT"
  too_many_rows     | "a load has at most 50000 rows, so none were saved"
  refused           | "the load has bad rows, so none were saved"
  differs           | "that was already loaded with other details"
  twice             | "the load already has an ATTEND for that day, and a split shift is one row"
  no_worker         | "there's no such worker"
  no_bundle         | "there's no such bundle"
  no_attendance     | "that day has no attendance to amend"
  no_rate           | "the bundle's style had no rate for that operation on that day"
  too_early         | "that's before the calendar starts"
  future            | "that day hasn't come yet"
  in_use            | "the calendar can't change once there is work, a deduction or a closed period"
  no_ticket         | "that operation has no such ticket"
  no_slip           | "that worker had nothing to be paid in that period"
  closed            | "that period is closed"
  out_of_order      | "an earlier period is still open"
  disputed          | "the period has disputes to settle"
  stale             | "that has changed since you saw it, so look again"
  paid              | "that would change what a closed period has paid"
  over_ticket       | "a ticket can't be given more pieces than it claims"
  over_bundle       | "the tickets would still have more pieces than the bundle"
  quota             | "that would go over one of the server's quotas"
  too_long          | "the line is too long"
  full              | "the server has no room for another connection"
  not_saved         | "the server couldn't do that, and nothing was changed"
  unsure            | "the change may or may not have been saved"
}

pub fn Rejection.words(self) -> Text { "{@name} {@explanation}" }
