; A pump controller. Paint says that both stacks have room, but one of them can overflow.

data pressure 4
data received 4

task control priority 2 stack 128
next:
  call regulate
  sleep 5000
  jump next

task logger priority 1 stack 320
next:
  wait
  load r0, [pressure]
  call log_number
  jump next

interrupt tick priority 1 every 20000 first 700
  wake logger
  ret

interrupt serial priority 2 every 3000..9000
  push r4
  call receive
  pop r4
  ret

interrupt sensor priority 3 every 2500 first 400
  call sample
  ret

func regulate
  reserve 24
  mask sensor                   ; The reading mustn't change under the filter.
  call filter
  unmask sensor
  blt r0, 5000, safe
  call shut_down
safe:
  release 24
  ret

func filter
  reserve 48
  load r0, [pressure]
  store r0, [sp]
  release 48
  ret

func shut_down
  push r0
  call log_number
  pop r0
  ret

; Writes r0 in decimal from the end of a line buffer, so most of the buffer is never touched.
func log_number
  reserve 128
  mov r1, sp + 128
digit:
  sub r1, r1, 1
  rem r2, r0, 10
  add r2, r2, 0x30
  storeb r2, [r1]
  div r0, r0, 10
  bne r0, 0, digit
  release 128
  ret

func receive
  input r4
  and r0, r4, 3
  call unescape
  store r4, [received]
  ret

; Recurses once for each of the r0 levels of escaping.
func unescape depth 4
  beq r0, 0, done
  push r0
  sub r0, r0, 1
  call unescape
  pop r0
done:
  ret

func sample
  reserve 16
  input r0
  and r0, r0, 0xfff
  store r0, [sp]
  store r0, [pressure]
  release 16
  ret
