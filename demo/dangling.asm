; `make` returns its nested procedure, and `use` tries to call it. By then the frame of `use` is
; where the frame of `make` was, so a machine that didn't trap would read the wrong variable.

    begin 0 0 0
    push 42
    call make
    call use
    halt

make:
    begin 1 1 0
    procedure get
    leave

get:
    begin 2 0 0
    load 1 0
    leave

use:
    begin 1 1 0
    load 1 0
    apply 0
    leave
