; Jensen's device. `sum` steps its caller's variable, and each read of `term` sees the new value.
;
;   integer procedure sum(counter, last, term); value last;
;   begin
;     integer total := 0;
;     for counter := last step -1 until 1 do total := total + term;
;     sum := total
;   end;
;   output(sum(i, n, i * i))

n = 0 0
i = 0 1
counter = 1 0
last = 1 1
term = 1 2
total = 1 3

    begin 0 1 1
    reference i
    load n
    routine square
    call sum
    output
    halt

square:
    begin 1 0 0
    load i
    load i
    multiply
    leave

sum:
    begin 1 3 1
    push 0
    store total
    load last
again:
    store counter
    push 0
    load counter
    less
    jump_if_zero done
    load total
    load term
    add
    store total
    load counter
    push 1
    subtract
    jump again
done:
    load total
    leave
