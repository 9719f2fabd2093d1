# The daily coupon, with a limit and an expiry.
plan daily
digits 5
series 55
drawn main extra

prize top     35000  full of main
prize bonus  500000  full of main with series
prize near      500  wrapping neighbors of main
prize second   1000  full of extra

prize last4     250  last 4 of main
prize last3      25  last 3 of main
prize last2       6  last 2 of main
prize last1    1.50  last 1 of main
prize first2      6  first 2 of main
prize first1   1.50  first 1 of main

combine bonus with top
combine first1 first2 with last1 last2 last3 last4
combine second with all
limit 250
expires 30
end
