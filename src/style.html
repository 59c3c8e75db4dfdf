<style>
text { font-family: Helvetica, Arial, "Liberation Sans", sans-serif; font-kerning: none; white-space: pre }
.phone { visibility: hidden }
.during { animation: show var(--for) var(--at) var(--loaded) }
.from { animation: hide var(--at) var(--loaded) }
.settle { animation: settle 200ms var(--at) ease-out var(--loaded) }
.blink { animation: blink 1s var(--at) step-end var(--times) var(--loaded) }
@keyframes show { from, to { visibility: visible } }
@keyframes hide { from, to { visibility: hidden } }
@keyframes settle { from { transform: translateY(20px) } }
@keyframes blink { 55%, to { opacity: 0 } }
</style>
