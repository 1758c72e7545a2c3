// Every reason for which the register turns down an entry or a change.

pub table Refusal       | message: Str {
  number_taken          | "Another member has that number."
  name_taken            | "Another employer has that name."
  day_taken             | "There's already an amendment from that day."
  employer_in_use       | "That employer still has periods on record."
  no_employer           | "That employer is no longer on the register."
  none_to_keep          | "Choose the employer to keep."
  same_employer         | "An employer can't be merged into itself."
  no_member             | "That member is no longer on the register."
  outdated              | "That has been changed since you opened it. Close this and look again."
  not_a_choice          | "That isn't one of the reports to choose between."
  choice_hides_last_day | "Review the disputed last day first."
  earlier_day_is_open   | "Review the earlier last day first."
  no_name               | "Enter a name."
  no_number             | "Enter a member number, with a letter or a digit, and no part that's just dots."
  no_note               | "Write an explanation."
  no_employer_named     | "Enter the employer."
  no_fund_named         | "Enter the fund that the service came from."
  no_first_day          | "Enter the first day."
  ends_too_soon         | "The last day can't be before the first."
  open_transfer         | "Enter the last day of the transferred service."
  year_out_of_range     | "Dates have to be in the years 1900 to 2199."
  split_outside         | "Choose a day in the period, after its first."
  before_birth          | "Service can't begin before the member was born."
  bad_share             | "The share of full time has to be over 0%, and at most 100%."
  bad_transfer_share    | "The share that counts toward the benefit has to be from 0% to 100%."
  too_many_decimals     | "A percent can have at most two decimals."
  other_name            | "That number belongs to a member with another name."
  unknown_kind          | "The kind has to be work, leave or transfer."
  unknown_reason        | "The reason has to be parental, medical, military, study or personal."
  no_kind               | "Give the kind, since this row has a reason."
  part_time_leave       | "Leave suspends the whole job. Report part-time leave as work at a lower percent."
  unreadable_date       | "Write dates as year-month-day, as in 2020-03-31."
  no_file               | "Choose a file to import."
  bad_file              | "Nothing was imported. Mend the file, and choose it again."
}
