# The Blue Plate Diner, 1957.
booths window door middle corner kitchen counter

#      artist               A side                        B side
record The Starlighters   | Blue Neon 2:31              | Last Call 2:12
record Rita Vale          | Cherry Pie Moon 2:44        | Rain on Route 9 3:02
record Hank Dillard       | Eighteen Wheels Home 2:58   | Cold Coffee 2:20
record The Del-Rays       | Sha-La Saturday 2:05        | Wait by the Phone 2:37
record Big Mo Tate        | Gravy Train Boogie 2:49     | Short Order Blues 3:11
record The Pearl Sisters  | Two Straws 2:16             | Don't Walk Me Home 2:28
record Johnny Sparks      | Tail Fin Rock 1:58          | Drive-In Darling 2:24
record Lou Marino Trio    | Midnight Special No. 2 3:15 | Sweeping Up 2:53
record Dottie Lane        | A Nickel's Worth of You 2:39 | Flip Side of Love 2:33
record The Four Aprons    | Over Easy 2:09              | Check, Please 2:01
