import extra/data_table { Query }

// For a short table that's read whole. One that isn't paged would draw only the rows in view.
pub fn one_page(rows: Size) -> Query { Query { page_size: max(rows, 1) } }
