<style>
.pulse { animation: pulse 1200ms var(--at) ease-in-out var(--times) var(--loaded) }
@keyframes pulse { 30% { opacity: 1 } 70% { opacity: .4 } }
</style>
