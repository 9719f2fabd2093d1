date 2027-01-04
plan daily
main 04721 series 17
extra 88311
end
