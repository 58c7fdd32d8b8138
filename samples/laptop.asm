; A new laptop runs its preinstalled software: it builds a search index once, and then takes
; turns at five jobs that load a processor in different ways.
;
; r10 counts the rounds, r11 is the random state, and r12 gathers every job's answer.

.const rounds, 3

.const disk_words, 262144       ; the disk image starts at address 0
.const index, 262144
.const index_words, 262144
.const sheet, 524288
.const sheet_end, 526288
.memory 526288

        set r11, 2027
        call build_index
round:  call virus_scan
        call search
        call spreadsheet
        call virus_scan
        call make_keys
        call photo_filter
        add r10, r10, 1
        blt r10, rounds, round
        halt r12

; Links the index into one random cycle (Sattolo's shuffle), and fills the disk with noise.
build_index:
        set r1, 0
index_fill:
        store r1, r1, index
        add r1, r1, 1
        blt r1, index_words, index_fill
        sub r1, r1, 1
index_shuffle:
        mul r11, r11, 6364136223846793005
        add r11, r11, 1442695040888963407
        store r11, r1, 0
        shr r2, r11, 33
        rem r2, r2, r1
        load r3, r1, index
        load r4, r2, index
        store r4, r1, index
        store r3, r2, index
        sub r1, r1, 1
        bne r1, 0, index_shuffle
        ret

; Streams through the disk, hashing every word.
virus_scan:
        set r5, 16
scan_pass:
        set r1, 0
scan_word:
        load r2, r1, 0
        add r1, r1, 1
        xor r12, r12, r2
        mul r12, r12, 0x100000001b3
        blt r1, disk_words, scan_word
        sub r5, r5, 1
        bne r5, 0, scan_pass
        ret

; Follows links all over the index, and so misses the caches.
search:
        set r5, 4000000
        set r1, 0
search_link:
        load r1, r1, index
        add r12, r12, r1
        sub r5, r5, 1
        bne r5, 0, search_link
        ret

; Fills a column with random numbers and sorts it by insertion, all within the first cache.
spreadsheet:
        set r5, 6
sheet_again:
        set r1, sheet
sheet_next:
        mul r11, r11, 6364136223846793005
        add r11, r11, 1442695040888963407
        shr r2, r11, 40
        set r3, r1
sheet_sort:
        beq r3, sheet, sheet_place
        load r4, r3, -1
        bge r2, r4, sheet_place
        store r4, r3, 0
        sub r3, r3, 1
        jump sheet_sort
sheet_place:
        store r2, r3, 0
        add r1, r1, 1
        blt r1, sheet_end, sheet_next
        add r12, r12, r4
        sub r5, r5, 1
        bne r5, 0, sheet_again
        ret

; Counts primes by trial division, and so waits for the divider.
make_keys:
        set r1, 100000001
key_candidate:
        set r2, 3
key_divide:
        rem r3, r1, r2
        beq r3, 0, key_next
        add r2, r2, 2
        mul r4, r2, r2
        bge r1, r4, key_divide
        add r12, r12, 1
key_next:
        add r1, r1, 2
        blt r1, 100010001, key_candidate
        ret

; Dithers random pixels, with branches that can't be guessed.
photo_filter:
        set r5, 3000000
photo_pixel:
        mul r11, r11, 6364136223846793005
        add r11, r11, 1442695040888963407
        shr r2, r11, 56
        blt r2, 128, photo_dark
        sub r2, r2, 255
        xor r12, r12, r2
photo_dark:
        add r12, r12, r2
        sub r5, r5, 1
        bne r5, 0, photo_pixel
        ret
