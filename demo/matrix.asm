; A matrix product, with sizes that are set at run time. The procedures ask each array for its
; upper bounds, and take the lower ones to be 1.
;
;   procedure number(m); array m;
;     for i := 1 step 1 until upper(m, 1) do
;       for j := 1 step 1 until upper(m, 2) do m[i, j] := (i - 1) * upper(m, 2) + j;
;
;   procedure output_product(a, b); array a, b;
;     for i := 1 step 1 until upper(a, 1) do
;       for j := 1 step 1 until upper(b, 2) do
;       begin
;         total := 0;
;         for k := upper(a, 2) step -1 until 1 do total := total + a[i, k] * b[k, j];
;         output(total)
;       end;
;
;   integer array a[1:n, 1:n + 1], b[1:n + 1, 1:n];
;   number(a); number(b); output_product(a, b)

n = 0 0
m = 1 0
a = 1 0
b = 1 1
i = 1 2
j = 1 3
k = 1 4
total = 1 5
rows = 1 6
columns = 1 7

    begin 0 1 0
    push 1
    load n
    push 1
    load n
    push 1
    add
    array 2
    call number
    push 1
    load n
    push 1
    add
    push 1
    load n
    array 2
    call number
    call output_product
    halt

number:
    begin 1 1 7
    load m
    bounds 1
    store rows
    drop
    load m
    bounds 2
    store columns
    drop
    push 0
    store i
number_row:
    load i
    load rows
    less
    jump_if_zero numbered
    load i
    push 1
    add
    store i
    push 0
    store j
number_column:
    load j
    load columns
    less
    jump_if_zero number_row
    load j
    push 1
    add
    store j
    load i
    push 1
    subtract
    load columns
    multiply
    load j
    add
    load m
    load i
    load j
    element 2
    write
    jump number_column
numbered:
    load m            ; The array is the main program's, so it outlasts this call.
    leave

output_product:
    begin 1 2 6
    load a
    bounds 1
    store rows
    drop
    load b
    bounds 2
    store columns
    drop
    push 0
    store i
next_row:
    load i
    load rows
    less
    jump_if_zero done
    load i
    push 1
    add
    store i
    push 0
    store j
next_column:
    load j
    load columns
    less
    jump_if_zero next_row
    load j
    push 1
    add
    store j
    push 0
    store total
    load a
    bounds 2
    store k
    drop
next_term:
    load k
    jump_if_zero summed
    load total
    load a
    load i
    load k
    element 2
    read
    load b
    load k
    load j
    element 2
    read
    multiply
    add
    store total
    load k
    push 1
    subtract
    store k
    jump next_term
summed:
    load total
    output
    jump next_column
done:
    push 0
    leave
