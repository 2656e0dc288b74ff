; Knuth's "man or boy" test of 1964, which tells whether an ALGOL 60 system gets scopes right.
;
;   integer procedure A(k, x1, x2, x3, x4, x5); value k;
;   begin
;     integer procedure B; begin k := k - 1; B := A(k, B, x1, x2, x3, x4) end;
;     A := if k <= 0 then x4 + x5 else B
;   end;
;   output(A(n, 1, -1, -1, 1, 0))

n = 0 0
k = 1 0
x1 = 1 1
x2 = 1 2
x3 = 1 3
x4 = 1 4
x5 = 1 5

    begin 0 1 0
    load n
    push 1
    push -1
    push -1
    push 1
    push 0
    call A
    output
    halt

A:  begin 1 6 0
    push 0
    load k
    less
    jump_if_zero sum
    call B
    leave
sum:
    load x4
    load x5
    add
    leave

B:  begin 2 0 0
    load k
    push 1
    subtract
    duplicate
    store k
    routine B
    reference x1
    reference x2
    reference x3
    reference x4
    call A
    leave
