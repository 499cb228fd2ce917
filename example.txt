clock core 1000
multicycle op_a mul_q 2

#     clock start end   arrival required
setup core  op_a  mul_q 3000    950
hold  core  op_a  mul_q 1000    30
setup core  op_b  sum_q 1010    950
setup core  op_b  flag  800     950
