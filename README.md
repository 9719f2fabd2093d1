# lottery
A library for C programs that checks lottery tickets against a prize plan and a draw.
