// Numbers the interpreter's handlers. Going from one handler to the next costs more than most ops
// do, so a handler runs two ops where it can. The second keeps a handler of its own, for jumps.
import ./ops { Opcode }

pub const handler_count = 359

// The handler that runs just this op.
pub fn handler_of(opcode: Opcode) -> u16 { u16(Int(opcode)) }

// The handler for an op that's followed by `next`. It runs both if there's one that can.
pub fn handler_before(opcode: Opcode, next: Opcode) -> u16 { best_handlers[Int(opcode)][Int(next)] }

const opcode_count = Opcode.all.size
const best_handlers = find_best_handlers()

fn find_best_handlers() -> [[u16; opcode_count]; opcode_count] {
  var best = [[u16(0); opcode_count]; opcode_count]
  for handler in 0..handler_count {
    match opcodes_of(u16(handler)) {
      (none, only) => best[Int(only)].fill(u16(handler))
      (some(first), second) => best[Int(first)][Int(second)] = u16(handler)
    }
  }

  best
}

// The op that a handler runs first, if it runs two, and the one that it runs last.
pub fn opcodes_of(handler: u16) -> (Opcode?, Opcode) {
  dispatch(handler, (first, last) => (first, last))
}

// Calls `f` with a handler's opcodes. Each arm gets its own copy of `f`, in which they're
// constants.
//
// First come the opcodes alone, in their order. Then each of the ten commonest that never jump is
// paired with each of those, and with each that jumps. Last, set_wide is paired with its usual
// readers. More pairs, or triples, were no faster, and each adds to a caller's build time.
pub inline fn dispatch<R, E>(handler: u16, f: fn(Opcode?, Opcode) -> R fails E) -> R fails E {
  match handler {
    0 => f(none, :set_wide)
    1 => f(none, :add)
    2 => f(none, :subtract)
    3 => f(none, :multiply)
    4 => f(none, :divide)
    5 => f(none, :remainder)
    6 => f(none, :bit_and)
    7 => f(none, :bit_or)
    8 => f(none, :bit_xor)
    9 => f(none, :shift_left)
    10 => f(none, :shift_right)
    11 => f(none, :add_constant)
    12 => f(none, :multiply_constant)
    13 => f(none, :divide_constant)
    14 => f(none, :remainder_constant)
    15 => f(none, :and_constant)
    16 => f(none, :or_constant)
    17 => f(none, :xor_constant)
    18 => f(none, :shift_right_constant)
    19 => f(none, :load)
    20 => f(none, :store)
    21 => f(none, :count)
    22 => f(none, :if_equal)
    23 => f(none, :if_unequal)
    24 => f(none, :if_less)
    25 => f(none, :if_at_least)
    26 => f(none, :if_equal_constant)
    27 => f(none, :if_unequal_constant)
    28 => f(none, :if_less_constant)
    29 => f(none, :if_at_least_constant)
    30 => f(none, :counted_if_equal)
    31 => f(none, :counted_if_unequal)
    32 => f(none, :counted_if_less)
    33 => f(none, :counted_if_at_least)
    34 => f(none, :counted_if_equal_constant)
    35 => f(none, :counted_if_unequal_constant)
    36 => f(none, :counted_if_less_constant)
    37 => f(none, :counted_if_at_least_constant)
    38 => f(none, :jump)
    39 => f(none, :counted_jump)
    40 => f(none, :call)
    41 => f(none, :leave)
    42 => f(none, :counted_leave)
    43 => f(none, :halt)
    44 => f(:add, :add)
    45 => f(:add, :subtract)
    46 => f(:add, :bit_xor)
    47 => f(:add, :add_constant)
    48 => f(:add, :multiply_constant)
    49 => f(:add, :and_constant)
    50 => f(:add, :shift_right_constant)
    51 => f(:add, :load)
    52 => f(:add, :store)
    53 => f(:add, :count)
    54 => f(:add, :if_equal)
    55 => f(:add, :if_unequal)
    56 => f(:add, :if_less)
    57 => f(:add, :if_at_least)
    58 => f(:add, :if_equal_constant)
    59 => f(:add, :if_unequal_constant)
    60 => f(:add, :if_less_constant)
    61 => f(:add, :if_at_least_constant)
    62 => f(:add, :counted_if_equal)
    63 => f(:add, :counted_if_unequal)
    64 => f(:add, :counted_if_less)
    65 => f(:add, :counted_if_at_least)
    66 => f(:add, :counted_if_equal_constant)
    67 => f(:add, :counted_if_unequal_constant)
    68 => f(:add, :counted_if_less_constant)
    69 => f(:add, :counted_if_at_least_constant)
    70 => f(:add, :jump)
    71 => f(:add, :counted_jump)
    72 => f(:add, :call)
    73 => f(:add, :leave)
    74 => f(:add, :counted_leave)
    75 => f(:subtract, :add)
    76 => f(:subtract, :subtract)
    77 => f(:subtract, :bit_xor)
    78 => f(:subtract, :add_constant)
    79 => f(:subtract, :multiply_constant)
    80 => f(:subtract, :and_constant)
    81 => f(:subtract, :shift_right_constant)
    82 => f(:subtract, :load)
    83 => f(:subtract, :store)
    84 => f(:subtract, :count)
    85 => f(:subtract, :if_equal)
    86 => f(:subtract, :if_unequal)
    87 => f(:subtract, :if_less)
    88 => f(:subtract, :if_at_least)
    89 => f(:subtract, :if_equal_constant)
    90 => f(:subtract, :if_unequal_constant)
    91 => f(:subtract, :if_less_constant)
    92 => f(:subtract, :if_at_least_constant)
    93 => f(:subtract, :counted_if_equal)
    94 => f(:subtract, :counted_if_unequal)
    95 => f(:subtract, :counted_if_less)
    96 => f(:subtract, :counted_if_at_least)
    97 => f(:subtract, :counted_if_equal_constant)
    98 => f(:subtract, :counted_if_unequal_constant)
    99 => f(:subtract, :counted_if_less_constant)
    100 => f(:subtract, :counted_if_at_least_constant)
    101 => f(:subtract, :jump)
    102 => f(:subtract, :counted_jump)
    103 => f(:subtract, :call)
    104 => f(:subtract, :leave)
    105 => f(:subtract, :counted_leave)
    106 => f(:bit_xor, :add)
    107 => f(:bit_xor, :subtract)
    108 => f(:bit_xor, :bit_xor)
    109 => f(:bit_xor, :add_constant)
    110 => f(:bit_xor, :multiply_constant)
    111 => f(:bit_xor, :and_constant)
    112 => f(:bit_xor, :shift_right_constant)
    113 => f(:bit_xor, :load)
    114 => f(:bit_xor, :store)
    115 => f(:bit_xor, :count)
    116 => f(:bit_xor, :if_equal)
    117 => f(:bit_xor, :if_unequal)
    118 => f(:bit_xor, :if_less)
    119 => f(:bit_xor, :if_at_least)
    120 => f(:bit_xor, :if_equal_constant)
    121 => f(:bit_xor, :if_unequal_constant)
    122 => f(:bit_xor, :if_less_constant)
    123 => f(:bit_xor, :if_at_least_constant)
    124 => f(:bit_xor, :counted_if_equal)
    125 => f(:bit_xor, :counted_if_unequal)
    126 => f(:bit_xor, :counted_if_less)
    127 => f(:bit_xor, :counted_if_at_least)
    128 => f(:bit_xor, :counted_if_equal_constant)
    129 => f(:bit_xor, :counted_if_unequal_constant)
    130 => f(:bit_xor, :counted_if_less_constant)
    131 => f(:bit_xor, :counted_if_at_least_constant)
    132 => f(:bit_xor, :jump)
    133 => f(:bit_xor, :counted_jump)
    134 => f(:bit_xor, :call)
    135 => f(:bit_xor, :leave)
    136 => f(:bit_xor, :counted_leave)
    137 => f(:add_constant, :add)
    138 => f(:add_constant, :subtract)
    139 => f(:add_constant, :bit_xor)
    140 => f(:add_constant, :add_constant)
    141 => f(:add_constant, :multiply_constant)
    142 => f(:add_constant, :and_constant)
    143 => f(:add_constant, :shift_right_constant)
    144 => f(:add_constant, :load)
    145 => f(:add_constant, :store)
    146 => f(:add_constant, :count)
    147 => f(:add_constant, :if_equal)
    148 => f(:add_constant, :if_unequal)
    149 => f(:add_constant, :if_less)
    150 => f(:add_constant, :if_at_least)
    151 => f(:add_constant, :if_equal_constant)
    152 => f(:add_constant, :if_unequal_constant)
    153 => f(:add_constant, :if_less_constant)
    154 => f(:add_constant, :if_at_least_constant)
    155 => f(:add_constant, :counted_if_equal)
    156 => f(:add_constant, :counted_if_unequal)
    157 => f(:add_constant, :counted_if_less)
    158 => f(:add_constant, :counted_if_at_least)
    159 => f(:add_constant, :counted_if_equal_constant)
    160 => f(:add_constant, :counted_if_unequal_constant)
    161 => f(:add_constant, :counted_if_less_constant)
    162 => f(:add_constant, :counted_if_at_least_constant)
    163 => f(:add_constant, :jump)
    164 => f(:add_constant, :counted_jump)
    165 => f(:add_constant, :call)
    166 => f(:add_constant, :leave)
    167 => f(:add_constant, :counted_leave)
    168 => f(:multiply_constant, :add)
    169 => f(:multiply_constant, :subtract)
    170 => f(:multiply_constant, :bit_xor)
    171 => f(:multiply_constant, :add_constant)
    172 => f(:multiply_constant, :multiply_constant)
    173 => f(:multiply_constant, :and_constant)
    174 => f(:multiply_constant, :shift_right_constant)
    175 => f(:multiply_constant, :load)
    176 => f(:multiply_constant, :store)
    177 => f(:multiply_constant, :count)
    178 => f(:multiply_constant, :if_equal)
    179 => f(:multiply_constant, :if_unequal)
    180 => f(:multiply_constant, :if_less)
    181 => f(:multiply_constant, :if_at_least)
    182 => f(:multiply_constant, :if_equal_constant)
    183 => f(:multiply_constant, :if_unequal_constant)
    184 => f(:multiply_constant, :if_less_constant)
    185 => f(:multiply_constant, :if_at_least_constant)
    186 => f(:multiply_constant, :counted_if_equal)
    187 => f(:multiply_constant, :counted_if_unequal)
    188 => f(:multiply_constant, :counted_if_less)
    189 => f(:multiply_constant, :counted_if_at_least)
    190 => f(:multiply_constant, :counted_if_equal_constant)
    191 => f(:multiply_constant, :counted_if_unequal_constant)
    192 => f(:multiply_constant, :counted_if_less_constant)
    193 => f(:multiply_constant, :counted_if_at_least_constant)
    194 => f(:multiply_constant, :jump)
    195 => f(:multiply_constant, :counted_jump)
    196 => f(:multiply_constant, :call)
    197 => f(:multiply_constant, :leave)
    198 => f(:multiply_constant, :counted_leave)
    199 => f(:and_constant, :add)
    200 => f(:and_constant, :subtract)
    201 => f(:and_constant, :bit_xor)
    202 => f(:and_constant, :add_constant)
    203 => f(:and_constant, :multiply_constant)
    204 => f(:and_constant, :and_constant)
    205 => f(:and_constant, :shift_right_constant)
    206 => f(:and_constant, :load)
    207 => f(:and_constant, :store)
    208 => f(:and_constant, :count)
    209 => f(:and_constant, :if_equal)
    210 => f(:and_constant, :if_unequal)
    211 => f(:and_constant, :if_less)
    212 => f(:and_constant, :if_at_least)
    213 => f(:and_constant, :if_equal_constant)
    214 => f(:and_constant, :if_unequal_constant)
    215 => f(:and_constant, :if_less_constant)
    216 => f(:and_constant, :if_at_least_constant)
    217 => f(:and_constant, :counted_if_equal)
    218 => f(:and_constant, :counted_if_unequal)
    219 => f(:and_constant, :counted_if_less)
    220 => f(:and_constant, :counted_if_at_least)
    221 => f(:and_constant, :counted_if_equal_constant)
    222 => f(:and_constant, :counted_if_unequal_constant)
    223 => f(:and_constant, :counted_if_less_constant)
    224 => f(:and_constant, :counted_if_at_least_constant)
    225 => f(:and_constant, :jump)
    226 => f(:and_constant, :counted_jump)
    227 => f(:and_constant, :call)
    228 => f(:and_constant, :leave)
    229 => f(:and_constant, :counted_leave)
    230 => f(:shift_right_constant, :add)
    231 => f(:shift_right_constant, :subtract)
    232 => f(:shift_right_constant, :bit_xor)
    233 => f(:shift_right_constant, :add_constant)
    234 => f(:shift_right_constant, :multiply_constant)
    235 => f(:shift_right_constant, :and_constant)
    236 => f(:shift_right_constant, :shift_right_constant)
    237 => f(:shift_right_constant, :load)
    238 => f(:shift_right_constant, :store)
    239 => f(:shift_right_constant, :count)
    240 => f(:shift_right_constant, :if_equal)
    241 => f(:shift_right_constant, :if_unequal)
    242 => f(:shift_right_constant, :if_less)
    243 => f(:shift_right_constant, :if_at_least)
    244 => f(:shift_right_constant, :if_equal_constant)
    245 => f(:shift_right_constant, :if_unequal_constant)
    246 => f(:shift_right_constant, :if_less_constant)
    247 => f(:shift_right_constant, :if_at_least_constant)
    248 => f(:shift_right_constant, :counted_if_equal)
    249 => f(:shift_right_constant, :counted_if_unequal)
    250 => f(:shift_right_constant, :counted_if_less)
    251 => f(:shift_right_constant, :counted_if_at_least)
    252 => f(:shift_right_constant, :counted_if_equal_constant)
    253 => f(:shift_right_constant, :counted_if_unequal_constant)
    254 => f(:shift_right_constant, :counted_if_less_constant)
    255 => f(:shift_right_constant, :counted_if_at_least_constant)
    256 => f(:shift_right_constant, :jump)
    257 => f(:shift_right_constant, :counted_jump)
    258 => f(:shift_right_constant, :call)
    259 => f(:shift_right_constant, :leave)
    260 => f(:shift_right_constant, :counted_leave)
    261 => f(:load, :add)
    262 => f(:load, :subtract)
    263 => f(:load, :bit_xor)
    264 => f(:load, :add_constant)
    265 => f(:load, :multiply_constant)
    266 => f(:load, :and_constant)
    267 => f(:load, :shift_right_constant)
    268 => f(:load, :load)
    269 => f(:load, :store)
    270 => f(:load, :count)
    271 => f(:load, :if_equal)
    272 => f(:load, :if_unequal)
    273 => f(:load, :if_less)
    274 => f(:load, :if_at_least)
    275 => f(:load, :if_equal_constant)
    276 => f(:load, :if_unequal_constant)
    277 => f(:load, :if_less_constant)
    278 => f(:load, :if_at_least_constant)
    279 => f(:load, :counted_if_equal)
    280 => f(:load, :counted_if_unequal)
    281 => f(:load, :counted_if_less)
    282 => f(:load, :counted_if_at_least)
    283 => f(:load, :counted_if_equal_constant)
    284 => f(:load, :counted_if_unequal_constant)
    285 => f(:load, :counted_if_less_constant)
    286 => f(:load, :counted_if_at_least_constant)
    287 => f(:load, :jump)
    288 => f(:load, :counted_jump)
    289 => f(:load, :call)
    290 => f(:load, :leave)
    291 => f(:load, :counted_leave)
    292 => f(:store, :add)
    293 => f(:store, :subtract)
    294 => f(:store, :bit_xor)
    295 => f(:store, :add_constant)
    296 => f(:store, :multiply_constant)
    297 => f(:store, :and_constant)
    298 => f(:store, :shift_right_constant)
    299 => f(:store, :load)
    300 => f(:store, :store)
    301 => f(:store, :count)
    302 => f(:store, :if_equal)
    303 => f(:store, :if_unequal)
    304 => f(:store, :if_less)
    305 => f(:store, :if_at_least)
    306 => f(:store, :if_equal_constant)
    307 => f(:store, :if_unequal_constant)
    308 => f(:store, :if_less_constant)
    309 => f(:store, :if_at_least_constant)
    310 => f(:store, :counted_if_equal)
    311 => f(:store, :counted_if_unequal)
    312 => f(:store, :counted_if_less)
    313 => f(:store, :counted_if_at_least)
    314 => f(:store, :counted_if_equal_constant)
    315 => f(:store, :counted_if_unequal_constant)
    316 => f(:store, :counted_if_less_constant)
    317 => f(:store, :counted_if_at_least_constant)
    318 => f(:store, :jump)
    319 => f(:store, :counted_jump)
    320 => f(:store, :call)
    321 => f(:store, :leave)
    322 => f(:store, :counted_leave)
    323 => f(:count, :add)
    324 => f(:count, :subtract)
    325 => f(:count, :bit_xor)
    326 => f(:count, :add_constant)
    327 => f(:count, :multiply_constant)
    328 => f(:count, :and_constant)
    329 => f(:count, :shift_right_constant)
    330 => f(:count, :load)
    331 => f(:count, :store)
    332 => f(:count, :count)
    333 => f(:count, :if_equal)
    334 => f(:count, :if_unequal)
    335 => f(:count, :if_less)
    336 => f(:count, :if_at_least)
    337 => f(:count, :if_equal_constant)
    338 => f(:count, :if_unequal_constant)
    339 => f(:count, :if_less_constant)
    340 => f(:count, :if_at_least_constant)
    341 => f(:count, :counted_if_equal)
    342 => f(:count, :counted_if_unequal)
    343 => f(:count, :counted_if_less)
    344 => f(:count, :counted_if_at_least)
    345 => f(:count, :counted_if_equal_constant)
    346 => f(:count, :counted_if_unequal_constant)
    347 => f(:count, :counted_if_less_constant)
    348 => f(:count, :counted_if_at_least_constant)
    349 => f(:count, :jump)
    350 => f(:count, :counted_jump)
    351 => f(:count, :call)
    352 => f(:count, :leave)
    353 => f(:count, :counted_leave)
    354 => f(:set_wide, :add)
    355 => f(:set_wide, :multiply)
    356 => f(:set_wide, :remainder)
    357 => f(:set_wide, :bit_and)
    358 => f(:set_wide, :bit_xor)
    else => panic("the linker only writes handlers that exist")
  }
}
