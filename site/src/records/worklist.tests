import ../service/fixtures { day }

test topic_of {
  :gap                                       => :gap
  :shares_differ(:employer(1), [6000, 8000]) => :conflict
  :reasons_differ(1, [:medical, :study])     => :conflict
  :ends_differ(:work(1, 6000), day("2022-06-30")) => :conflict
  :leave_without_job(1)                      => :stray_leave
  :overbooked(20_000)                        => :overbooked
  :transfer_overlaps("Old")                  => :overlap
}
