date 2027-01-05
plan daily
main 55555 series 2
extra 00000
end
