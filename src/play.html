<style>
.phone { visibility: visible; --loaded: running; animation: begin 1ms }
@keyframes begin { to { opacity: .999 } }
</style>
